// Paints what's too far away to move as the wanderer walks: the air, stars, sun and hills.
import browser
import math { tau }
import random
import ../rules/camera { Camera, Spot }
import ../rules/panes { Pane }
import ../rules/space { Vec }
import ../rules/worlds { World }
import ./color { Color, css, mix }
import ./palettes { Palette, palette_of }

const sun_direction = Vec.polar(0.55, 1.0, 0.5)
const stars = scatter_stars()

// Every world has the same three ranges of hills, though they wear down differently.
const ridges = List.filled_by(3, ridge)
const ridge_points = 240

fn scatter_stars() -> List<Vec> {
  var rng = random.new(3)
  List.filled_by(1100, _ => Vec.polar(rng.float() * tau, 1.0, (rng.float() * 1.1).tan()))
}

fn ridge(number: Int) -> List<Vec> {
  shift = F64(number) * 2.4
  List.filled_by(ridge_points, i => {
    bearing = tau * F64(i) / F64(ridge_points)
    peaks = 1.0 - (bearing * F64(4 + number) + shift).sin().abs()
    swell = (bearing * 3.0 + shift).sin() + 0.4 * (bearing * 17.0 + shift).sin()
    Vec.polar(bearing, 1.0, (0.1 + 0.06 * peaks + 0.025 * swell) * (1.0 - 0.3 * F64(number)))
  })
}

table relief(world: World) -> F64 {
  :snow or :embers                 => 1.9
  :crystal or :jungle or :blossom  => 1.4
  :flood or :sunflowers or :clouds => 0.6
  _                                => 1.0
}

table sun_color(world: World) -> Color? {
  :flood or :moon => none
  :embers         => 0xff5a2a
  :toadstools     => 0xbaf7e8
  :paper          => 0xe3cf9f
  _               => 0xfffbe6
}

pub fn paint(pen: CanvasRenderingContext2D, camera: Camera, pane: Pane) {
  palette = palette_of(pane.world)
  paint_air(pen, camera, palette)
  if pane.world is :lanterns | :toadstools | :moon | :crystal { paint_stars(pen, camera, pane) }
  if sun_color(pane.world) is some(color) { paint_sun(pen, camera, color) }
  for number, points in ridges {
    pen.fill_style = css(mix(palette.hills, palette.horizon, 0.56 - 0.2 * F64(number)))
    paint_ridge(pen, camera, points, relief(pane.world))
  }
}

fn spot_toward(camera: Camera, direction: Vec) -> Spot? {
  if direction.dot(camera.forward) < 0.2 { return none }
  camera.project(camera.eye.plus(direction))
}

fn paint_air(pen: CanvasRenderingContext2D, camera: Camera, palette: Palette) {
  air = pen.create_linear_gradient(0, camera.horizon, 0, camera.horizon - 0.7 * camera.focal_length)
  air.add_color_stop(0.1, css(palette.horizon))
  air.add_color_stop(0.5, css(palette.sky))
  air.add_color_stop(1, css(palette.zenith))
  pen.fill_style = air
  pen.fill_rect(0, 0, camera.width, camera.horizon + 1.0)
}

fn paint_stars(pen: CanvasRenderingContext2D, camera: Camera, pane: Pane) {
  pen.fill_style = "#ffffffd0"
  for i, star in stars {
    spot = spot_toward(camera, star) else continue
    size = camera.focal_length * if i % 7 == 0 { 0.003 } else { 0.0015 }
    if pane.bounds.is_near(spot.x, spot.y, size) { pen.fill_rect(spot.x, spot.y, size, size) }
  }
}

fn paint_sun(pen: CanvasRenderingContext2D, camera: Camera, color: Color) {
  spot = spot_toward(camera, sun_direction) else return
  reach = 0.24 * camera.focal_length
  glow = pen.create_radial_gradient(spot.x, spot.y, 0, spot.x, spot.y, reach)
  for (offset, opacity) in [(0.16, 1.0), (0.175, 0.45), (0.45, 0.14), (1.0, 0.0)] {
    glow.add_color_stop(offset, css(color, opacity: opacity))
  }

  pen.fill_style = glow
  pen.fill_rect(spot.x - reach, spot.y - reach, 2.0 * reach, 2.0 * reach)
}

fn paint_ridge(pen: CanvasRenderingContext2D, camera: Camera, points: [Vec], height: F64) {
  // Starting from behind the eye puts the points that show in order from left to right.
  behind = ((camera.heading / tau + 0.5) * F64(points.size)).to_int_clamped()
  pen.begin_path()
  pen.move_to(-camera.width, camera.horizon + 1.0)
  for i in 0..points.size {
    point = points[(behind + i).floor_mod(points.size)]
    spot = spot_toward(camera, Vec { ..point, z: point.z * height }) else continue
    pen.line_to(spot.x, spot.y)
  }

  pen.line_to(2.0 * camera.width, camera.horizon + 1.0)
  pen.fill()
}
