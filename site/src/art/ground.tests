import ./color { Color }
import ./drawing { Point, fills }

fn flat(polygons: [Polygon]) -> List<List<Point>> {
  polygons.map(polygon => polygon.map(it => (it.x, it.y)))
}

const surfaces = [flat(stripes), flat(beds), flat(paths), flat(shadows)]

// Which surface a line of sight lands on, and its color through the haze.
pub fn ground_along(eye: Vec, ray: Vec, palette: Palette) -> (Int, Color) {
  depth = eye.z / -ray.z
  place = eye.plus(ray.times(depth))
  is_on = surfaces.map(it => fills(it, (place.x, place.y)))
  surface = is_on[..3].find_last_where(it => it) else 3
  lit = [
    mix(palette.ground, palette.beds, 0.3),
    palette.beds,
    palette.paths,
    palette.ground,
  ][surface]
  shaded = if is_on[3] { mix(lit, 0x101838, 0.18) } else { lit }
  haze = 0.9 * max(1.0 - 30.0 / depth, 0.0)
  (surface * 2 + Int(is_on[3]), mix(shaded, mix(palette.hills, palette.horizon, 0.3), haze))
}
