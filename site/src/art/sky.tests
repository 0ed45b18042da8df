// The color of the air along a line of sight, or none if a hill, the sun or a star may be there.
pub fn air_along(ray: Vec, world: World) -> Color? {
  if ray.z / ray.radius() < 0.2 * relief(world) { return none }
  direction = ray.unit()
  if direction.distance(sun_direction.unit()) < 0.25 { return none }
  if direction.distance(earth_direction.unit()) < 0.08 { return none }
  if world is :lanterns | :toadstools | :moon | :crystal {
    if stars.any(it => it.unit().distance(direction) < 0.006) { return none }
  }

  palette = palette_of(world)
  height = (ray.z / 0.7).clamp(0.1, 1.0)
  if height < 0.5 {
    return mix(palette.horizon, palette.sky, (height - 0.1) / 0.4)
  }

  mix(palette.sky, palette.zenith, (height - 0.5) / 0.5)
}
