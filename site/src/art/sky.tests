// The sky and the hills for the plain painter, a point at a time.

pub type Feature = air | sun | earth | hill

// `patch` tells apart the surfaces of one feature.
pub data Backdrop { feature: Feature, patch: Int, color: Color }

// What's beyond all the plants at a point above the horizon. It's none at the sun's edge, and on
// most of the Earth.
pub fn backdrop_at(
  camera: Camera,
  x: F64,
  y: F64,
  world: World,
  is_on_star: Bool = false,
) -> Backdrop? {
  (ray, palette) = (camera.ray(x, y), palette_of(world))
  slope = ray.z / ray.radius()
  if ridges.find_last_where(it => slope < slope_of(it, ray.bearing()) * relief(world)) is some(at) {
    color = mix(palette.hills, palette.horizon, [0.56, 0.36, 0.16][at])
    return Backdrop { feature: :hill, patch: at, color }
  }

  if world == :moon and offset_from(earth_direction, camera, x, y) is some(offset) {
    for patch, (middle, color) in earth_patches {
      if offset.distance(middle) < 0.006 { return Backdrop { feature: :earth, patch, color } }
    }

    if offset.length() < 0.072 { return none }
  }

  air = mix(air_along(ray, palette), 0xffffff, if is_on_star { 208.0 / 255.0 } else { 0.0 })
  if sun_color(world) is some(sun) and offset_from(sun_direction, camera, x, y) is some(offset) {
    reach = offset.length() / 0.24
    if reach < 0.15 { return Backdrop { feature: :sun, patch: 0, color: sun } }
    if reach < 0.2 { return none }
    glow = if reach < 0.45 {
      0.45 - 0.31 * (reach - 0.175) / 0.275
    } else {
      0.14 * max(1.0 - reach, 0.0) / 0.55
    }

    return Backdrop { feature: :air, patch: 0, color: mix(air, sun, glow) }
  }

  Backdrop { feature: :air, patch: 0, color: air }
}

// Some open sea and some land, in focal lengths from the Earth's middle.
const earth_patches: [(Vec, Color); 2] = [
  (Vec(-0.042, 0.028, 0.0), 0x3d86dc), (Vec(-0.025, -0.031, 0.0), 0x6fb565),
]

// How far a point of the picture is from where a direction shows, in focal lengths.
fn offset_from(direction: Vec, camera: Camera, x: F64, y: F64) -> Vec? {
  spot = try spot_toward(camera, direction)
  Vec(x - spot.x, y - spot.y, 0.0).times(1.0 / camera.focal_length)
}

fn slope_of(points: [Vec], bearing: F64) -> F64 {
  place = bearing / tau * F64(points.size)
  before = place.floor().to_int_clamped()
  from = points[before.floor_mod(points.size)].z
  to = points[(before + 1).floor_mod(points.size)].z
  from + (to - from) * (place - place.floor())
}

fn air_along(ray: Vec, palette: Palette) -> Color {
  height = (ray.z / 0.7).clamp(0.1, 1.0)
  if height < 0.5 {
    return mix(palette.horizon, palette.sky, (height - 0.1) / 0.4)
  }

  mix(palette.sky, palette.zenith, (height - 0.5) / 0.5)
}

pub fn has_stars(world: World) -> Bool { world is :lanterns | :toadstools | :moon | :crystal }

pub fn has_sun(world: World) -> Bool { sun_color(world) is not none }

// The squares that the stars cover in the picture, in a world that has them.
pub fn star_squares(camera: Camera) -> List<panes.Rect> {
  var squares = List<panes.Rect>()
  for i, star in stars {
    Spot { x, y, .. } = spot_toward(camera, star) else continue
    size = camera.focal_length * if i % 7 == 0 { 0.0032 } else { 0.0018 }
    squares.push(panes.Rect { left: x, top: y, right: x + size, bottom: y + size })
  }

  squares
}

// Points on the sun and on the Earth, whether or not the world that shows there has them.
pub fn landmarks(camera: Camera) -> List<(F64, F64)> {
  places = [(sun_direction, Vec(0.0, 0.0, 0.0))] + earth_patches.map(it => (earth_direction, it.0))
  places.filter_map(((direction, offset)) => {
    spot = try spot_toward(camera, direction)
    some((spot.x + offset.x * camera.focal_length, spot.y + offset.y * camera.focal_length))
  })
}
