// Paints what's too far away to move as the wanderer walks: the air, stars, sun and hills.
import browser
import math { tau }
import random
import ../rules/camera { Camera, Spot }
import ../rules/panes { Pane }
import ../rules/space { Vec }
import ../rules/worlds { World }
import ./color { Color, css, mix }
import ./palettes { Palette, palette_of }

const sun_direction = Vec.polar(0.55, 1.0, 0.5)
const earth_direction = Vec.polar(1.02, 1.0, 0.24)
const stars = scatter_stars()

// Every world has the same three ranges of hills, though they wear down differently.
const ridges = List.filled_by(3, ridge)
const ridge_points = 240

fn scatter_stars() -> List<Vec> {
  var rng = random.new(3)
  List.filled_by(3200, _ => Vec.polar(rng.float() * tau, 1.0, (rng.float() * 1.1).tan()))
}

fn ridge(number: Int) -> List<Vec> {
  shift = F64(number) * 2.4
  List.filled_by(ridge_points, i => {
    bearing = tau * F64(i) / F64(ridge_points)
    peaks = 1.0 - (bearing * F64(4 + number) + shift).sin().abs()
    swell = (bearing * 3.0 + shift).sin() + 0.4 * (bearing * 17.0 + shift).sin()
    Vec.polar(bearing, 1.0, (0.1 + 0.06 * peaks + 0.025 * swell) * (1.0 - 0.3 * F64(number)))
  })
}

table relief(world: World) -> F64 {
  :snow or :embers                 => 1.9
  :crystal or :jungle or :blossom  => 1.4
  :flood or :sunflowers or :clouds => 0.6
  _                                => 1.0
}

table sun_color(world: World) -> Color? {
  :flood or :moon => none
  :embers         => 0xff5a2a
  :toadstools     => 0xbaf7e8
  :paper          => 0xe3cf9f
  _               => 0xfffbe6
}

pub fn paint(pen: CanvasRenderingContext2D, camera: Camera, pane: Pane) {
  palette = palette_of(pane.world)
  paint_air(pen, camera, palette)
  if pane.world is :lanterns | :toadstools | :moon | :crystal { paint_stars(pen, camera, pane) }
  if sun_color(pane.world) is some(color) { paint_sun(pen, camera, color) }
  if pane.world == :moon { paint_earth(pen, camera) }
  for number, points in ridges {
    pen.fill_style = css(mix(palette.hills, palette.horizon, 0.56 - 0.2 * F64(number)))
    paint_ridge(pen, camera, points, relief(pane.world))
  }
}

fn spot_toward(camera: Camera, direction: Vec) -> Spot? {
  if direction.dot(camera.forward) < 0.2 { return none }
  camera.project(camera.eye.plus(direction))
}

fn paint_air(pen: CanvasRenderingContext2D, camera: Camera, palette: Palette) {
  air = pen.create_linear_gradient(0, camera.horizon, 0, camera.horizon - 0.7 * camera.focal_length)
  air.add_color_stop(0.1, css(palette.horizon))
  air.add_color_stop(0.5, css(palette.sky))
  air.add_color_stop(1, css(palette.zenith))
  pen.fill_style = air
  pen.fill_rect(0, 0, camera.width, camera.horizon + 1.0)
}

fn paint_stars(pen: CanvasRenderingContext2D, camera: Camera, pane: Pane) {
  pen.fill_style = "#ffffffd0"
  for i, star in stars {
    spot = spot_toward(camera, star) else continue
    size = camera.focal_length * if i % 7 == 0 { 0.0032 } else { 0.0018 }
    if pane.bounds.is_near(spot.x, spot.y, size) { pen.fill_rect(spot.x, spot.y, size, size) }
  }
}

fn paint_sun(pen: CanvasRenderingContext2D, camera: Camera, color: Color) {
  spot = spot_toward(camera, sun_direction) else return
  reach = 0.24 * camera.focal_length
  glow = pen.create_radial_gradient(spot.x, spot.y, 0, spot.x, spot.y, reach)
  for (offset, opacity) in [(0.16, 1.0), (0.175, 0.45), (0.45, 0.14), (1.0, 0.0)] {
    glow.add_color_stop(offset, css(color, opacity: opacity))
  }

  pen.fill_style = glow
  pen.fill_rect(spot.x - reach, spot.y - reach, 2.0 * reach, 2.0 * reach)
}

// The air, the sea, the land, the clouds and the night side, on a disc whose radius is 50.
const earth = [
  ("#5aa9ff30", "M-56 0a56 56 0 0 0 112 0a56 56 0 0 0 -112 0"),
  ("#3d86dc", "M-50 0a50 50 0 0 0 100 0a50 50 0 0 0 -100 0"),
  ("#6fb565", "M-36 -28q20 -16 32 -6q2 12 -12 18q-4 10 8 14q16 6 2 24l-10 18q-8 -16 -8 -38Z"),
  ("#6fb565", "M16 -34q18 0 26 20q6 22 -10 38q-8 -8 -6 -22q-16 -4 -10 -18q6 -6 0 -18"),
  ("#ffffffc0", "M-44 6q16 -10 34 -6q-16 8 -34 6M-6 -22q18 -10 38 0q-20 5 -38 0"),
  ("#060a2490", "M22 -45A50 50 0 0 1 -14 48Q40 22 22 -45"),
]

fn paint_earth(pen: CanvasRenderingContext2D, camera: Camera) {
  spot = spot_toward(camera, earth_direction) else return
  unit = camera.focal_length / 800.0
  pen.set_transform(unit, 0, 0, unit, spot.x, spot.y)
  for (style, outline) in earth {
    pen.fill_style = style
    pen.fill(Path2D(outline))
  }

  pen.reset_transform()
}

fn paint_ridge(pen: CanvasRenderingContext2D, camera: Camera, points: [Vec], height: F64) {
  // Starting from behind the eye puts the points that show in order from left to right.
  behind = ((camera.heading / tau + 0.5) * F64(points.size)).to_int_clamped()
  pen.begin_path()
  pen.move_to(-camera.width, camera.horizon + 1.0)
  for i in 0..points.size {
    point = points[(behind + i).floor_mod(points.size)]
    spot = spot_toward(camera, Vec { ..point, z: point.z * height }) else continue
    pen.line_to(spot.x, spot.y)
  }

  pen.line_to(2.0 * camera.width, camera.horizon + 1.0)
  pen.fill()
}
