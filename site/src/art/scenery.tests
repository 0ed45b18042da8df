import random
import ../rules/camera { Pose }
import ../rules/hoops
import ../rules/places { anywhere, between }

// The page paints a prop in the wanderer's world or in the pane's, and never in one between.
test "a prop is either before all the openings on its line of sight, or beyond them all" (
  seed: u32,
) {
  var rng = random.new(seed)
  eye = anywhere(edit rng, each(6.0, 21.0))
  heading = hoops.center.minus(eye).bearing() + between(edit rng, -0.8, 0.8)
  lens = Camera(Pose { eye, heading, tilt: 0.2 }, 300.0, 200.0)
  for prop in sightings(lens, between(edit rng, 0.0, 1000.0)) {
    ray = lens.ray(prop.stance.x, prop.stance.y - prop.stance.height * rng.float())
    on_the_way = hoops.crossings(eye, eye.plus(ray.times(prop.depth)))
    expect on_the_way == if prop.is_before_hoops { [] } else { hoops.sight(eye, ray) }
  }
}
