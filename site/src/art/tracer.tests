// A slow, plain painter for the tests to compare the canvas with. It follows one pixel's line of
// sight to the first thing that it meets, and colors that by the world that a walk to it would end
// in. It shares the page's shapes and colors, but not its panes, clipping, cache or
// `is_before_hoops`.
import ../rules/camera { Camera }
import ../rules/hoops
import ../rules/muddle { Muddle }
import ../rules/panes { Rect }
import ../rules/worlds { World }
import ./color { Color, mix }
import ./curios
import ./cutout
import ./drawing { Drawing, Extent, Point, fills, polygons_of }
import ./ground { ground_along }
import ./layout { Role, variant_count }
import ./palettes { palette_of }
import ./plantings { species_of }
import ./scenery { Sighting }
import ./sky { backdrop_at, has_stars, star_squares }
import ./weather { Fleck, flecks_of }

// A plant that stands in front of an opening isn't of the world that shows round it.
pub type Part =
  | sky
  | hill
  | sun
  | earth
  | star
  | ground
  | plant
  | plant_in_front
  | weather
  | pedestal
  | keepsake
  | glory

// `patch` tells apart the surfaces of one part.
pub data Dot { world: World, part: Part, patch: (Int, Int), color: Color }

// A layer has no polygons if they couldn't be read, and no color if it can be seen through.
data Leaf { polygons: List<List<Point>>?, color: Color? }
data Figure { size: F64, extent: Extent, leaves: List<Leaf> }

pub type Tracer {
  pub readonly camera: Camera,
  here: World,
  props: List<Sighting>,
  pub readonly stars: List<Rect>,
  // These two are by world.
  figures: List<List<Figure>>,
  pub readonly flecks: List<List<Fleck>>,
}

pub fn Tracer.new(
  camera: Camera,
  here: World,
  seconds: F64,
  muddle: Muddle = Muddle.first(),
) -> Tracer {
  figures = World.all.map(
    world => Role.all.flat_map(
      role => List.filled_by(variant_count, variant => figure_of(world, role, variant, muddle))
    )
  )
  props = scenery.sightings(camera, seconds).reversed()
  flecks = World.all.map(world => flecks_of(camera, world, seconds))
  Tracer { camera, here, props, stars: star_squares(camera), figures, flecks }
}

fn figure_of(world: World, role: Role, variant: Int, muddle: Muddle) -> Figure {
  lying = muddle.lying_in(world)
  species = if role == :keepsake and lying is some(it) {
    curios.species_of(it)
  } else {
    species_of(world, role)
  }

  var sketch = Drawing(variant)
  if role != :glory or lying?.garden == world { species.draw(edit sketch) }
  haze = if role is :tree | :other_tree { 0.2 * F64(variant) } else { 0.0 }
  leaves = sketch.layers.map(layer => Leaf {
    polygons: polygons_of(layer.outline),
    color: match (layer.ink, species.blooms.get(variant)) {
      (:halo, _) => none
      (:accent, some(bloom)) => bloom
      else => mix(species.inks[Int(layer.ink)], palette_of(world).horizon, haze)
    },
  })

  Figure { size: species.size, extent: sketch.extent, leaves }
}

// What's at a point of the picture, leaving out the rims, the stars and the weather. It's none
// where that's something that this doesn't paint, such as a lamp's glow or a reflection.
pub fn Tracer.behind_weather(self, x: F64, y: F64) -> Dot? {
  (eye, ray) = (@camera.eye, @camera.ray(x, y))
  var is_mirrored = false
  for number, prop in @props {
    if (x - prop.stance.x).abs() > 2.5 * prop.stance.height { continue }
    world = @here.follow(hoops.crossings(eye, eye.plus(ray.times(prop.depth))))
    figure = @figures[Int(world)][prop.slot]
    if figure.leaf_at(prop.stance, x, y) is some(at) {
      part: Part = match prop.role {
        :pedestal => :pedestal
        :keepsake => :keepsake
        :glory => :glory
        else => if world == @world_at(x, y) { :plant } else { :plant_in_front }
      }

      return Dot { world, part, patch: (number, at), color: try figure.color_of(at) }
    }

    if world is :flood | :crystal and figure.leaf_at(prop.reflection, x, y) is not none {
      is_mirrored = true
    }
  }

  if is_mirrored { return none }
  world = @world_at(x, y)
  if ray.z >= 0.0 {
    backdrop = try backdrop_at(@camera, x, y, world)
    part: Part = match backdrop.feature {
      :air => :sky
      :sun => :sun
      :earth => :earth
      :hill => :hill
    }

    return Dot { world, part, patch: (backdrop.patch, 0), color: backdrop.color }
  }

  (surface, color) = ground_along(eye, ray, palette_of(world))
  Dot { world, part: :ground, patch: (surface, 0), color }
}

fn Figure.leaf_at(self, stance: cutout.Stance, x: F64, y: F64) -> Int? {
  unit = stance.height * @size / 100.0
  up = (stance.y - y) / unit
  across = (x - stance.x) / unit.abs() - stance.lean * up
  if across.abs() > @extent.side or not (@extent.bottom < up < @extent.top) { return none }
  @leaves.find_last_where(it => if it.polygons is some(shapes) {
    fills(shapes, (across, up))
  } else {
    true
  })
}

fn Figure.color_of(self, at: Int) -> Color? {
  if @leaves[at].polygons is none { none } else { @leaves[at].color }
}

pub fn Tracer.world_at(self, x: F64, y: F64) -> World {
  @here.follow(hoops.sight(@camera.eye, @camera.ray(x, y)))
}

// What the pixel with this middle should show, or none if it's near the edge of anything.
pub fn Tracer.pixel(self, x: F64, y: F64) -> Dot? {
  if @is_near_rim(x, y) { return none }
  var dot = try @behind_weather(x, y)

  // In The Sketch and round a keepsake an edge is wider, by its pencil line.
  is_by_keepsake = @props.any(
    it => it.role == :keepsake
      and (x - it.stance.x).abs() < 0.6 * it.stance.height
      and -0.1 < (it.stance.y - y) / it.stance.height < 1.1
  )
  reach = if dot.world == :paper or is_by_keepsake { 4 } else { 2 }
  for across in -reach..=reach {
    for down in -reach..=reach {
      near = try @behind_weather(x + 0.8 * F64(across), y + 0.8 * F64(down))
      if (near.world, near.part, near.patch) != (dot.world, dot.part, dot.patch) { return none }
    }
  }

  world = @world_at(x, y)
  touching = @stars.filter(it => it.is_near(x, y, 0.5))
  if dot.part == :sky and has_stars(world) and not touching.is_empty() {
    if touching.size > 1 or not touching[0].is_near(x, y, -0.5) { return none }
    starlit = try backdrop_at(@camera, x, y, world, is_on_star: true)
    dot = Dot { ..dot, part: :star, color: starlit.color }
  }

  for fleck in @flecks[Int(world)] {
    if not Fleck { ..fleck, wide: fleck.wide + 1.0, tall: fleck.tall + 1.0 }.covers(x, y) {
      continue
    }

    // A canvas draws a very small oval thinner than it is, so it has to cover more than the pixel.
    if not [-1.0, 1.0].all(dx => [-1.0, 1.0].all(dy => fleck.covers(x + dx, y + dy))) {
      return none
    }

    // The page paints some of the plants on the lawn over the weather, and some under it.
    if dot.part is :plant | :plant_in_front | :pedestal | :keepsake | :glory
        and @props[dot.patch.0].depth < 30.0 {
      return none
    }

    dot = Dot { ..dot, part: :weather, color: mix(dot.color, fleck.color, fleck.opacity) }
  }

  dot
}

fn Tracer.is_near_rim(self, x: F64, y: F64) -> Bool {
  direction = @camera.ray(x, y).unit()
  var distance = 0.0
  while distance < 60.0 {
    gap = hoops.room_at(@camera.eye.plus(direction.times(distance))) - hoops.rim_radius
    if gap < 3.0 * distance / @camera.focal_length + 0.01 { return true }
    distance += gap / 2.0
  }

  false
}
