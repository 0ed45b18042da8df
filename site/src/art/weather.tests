import ./color { Color }

// A speck in the picture, with its radii in pixels.
pub data Fleck { x: F64, y: F64, wide: F64, tall: F64, spin: F64, color: Color, opacity: F64 }

// The specks that a camera would see all round it in this world, at this time.
pub fn flecks_of(camera: Camera, world: World, seconds: F64) -> List<Fleck> {
  kind = weather_of(world) else return []
  rgba = "{kind.color}ff"[1..9].parse_digits(16) else panic("a color is in hex")
  specks[..kind.count].filter_map(speck => {
    blown = speck.plus(Vec(kind.wind * seconds, 0.0, kind.rise * seconds))
    place = camera.eye.plus(wrapped(blown.minus(camera.eye)))
    if place.z < 0.0 or camera.depth(place) < 2.0 { return none }
    spot = camera.project(place)
    spin = if kind.flutters { speck.x * 9.0 + seconds * 1.7 } else { 0.0 }
    some(Fleck {
      x: spot.x + 0.2 * spin.sin() * spot.scale,
      y: spot.y,
      wide: kind.width * spot.scale,
      tall: kind.length * spot.scale,
      spin,
      color: u32(rgba >> 8),
      opacity: F64(rgba & 0xff) / 255.0,
    })
  })
}

pub fn Fleck.covers(self, x: F64, y: F64) -> Bool {
  (dx, dy) = (x - @x, y - @y)
  if max(dx.abs(), dy.abs()) > max(@wide, @tall) { return false }
  (cos, sin) = (@spin.cos(), @spin.sin())
  ((dx * cos + dy * sin) / @wide).powi(2) + ((dy * cos - dx * sin) / @tall).powi(2) < 1.0
}

pub fn has_weather(world: World) -> Bool { weather_of(world) is not none }
