// Where the pedestal stands in every world. Like the plants, it's a flat cutout that faces the eye.
import ./camera { Camera, nearest_cutout }
import ./hoops
import ./keepsakes { Keepsake }
import ./muddle { Muddle }
import ./space { Vec }
import ./worlds { World }

// It's on the lawn just left of the start's view, and low Ruby looks back at it from the far side.
pub const foot = Vec.polar(4.353, 14.27, 0.0)

// Together these stay below a walker's eye, so they never hide the line that's being walked.
pub const height = 0.7
pub const keepsake_height = 1.05

pub const top = Vec { ..foot, z: height }

const half_width = 0.48

// The sunburst behind a returned keepsake is about this big, in meters.
const glory_radius = 0.75

// How far a keepsake's drawing reaches to the side and up, as shares of `keepsake_height`. A click
// anywhere in that box counts, since some are too thin to hit.
pub table reach_of(keepsake: Keepsake) -> (F64, F64) {
  :sled or :hat                => (0.52, 0.68)
  :bellows                     => (0.52, 0.79)
  :kettle or :prism or :basket => (0.52, 0.92)
  :shears or :drum or :hourglass or :pencil or :harp => (0.44, 1.02)
  _                            => (0.52, 1.02)
}

// Whether a pixel shows the wanderer's own pedestal or what's on it, and not another world's.
pub fn is_at(camera: Camera, x: F64, y: F64, muddle: Muddle, here: World) -> Bool {
  depth = camera.depth(foot)
  if depth < nearest_cutout { return false }
  point = camera.eye.plus(camera.ray(x, y).times(depth))
  if not hoops.crossings(camera.eye, point).is_empty() { return false }

  (aside, above) = (point.minus(foot).radius(), point.z - height)
  if aside <= half_width and -height <= above <= 0.0 { return true }
  if muddle.is_tidy(here) {
    return point.distance(Vec { ..top, z: height + keepsake_height / 2.0 }) <= glory_radius
  }

  (side, up) = reach_of(muddle.lying_in(here) else return false)
  aside <= side * keepsake_height and 0.0 <= above <= up * keepsake_height
}
