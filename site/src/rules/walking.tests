import random
import ./camera { Camera }
import ./places { anywhere, between }
import ./worlds { Hoop }

test "a walk round the ring path crosses nothing, and ends where it began" {
  var pose = start
  expect circle(edit pose, tau).is_empty()
  expect pose.eye.distance(start.eye) < 1e-6
}

test "facing north, a step ahead goes north and a step to the right goes east" {
  (forward, rightward) = each((3.0, 0.0), (-3.0, 0.0), (0.0, 10.0), (0.0, -10.0), (3.0, 4.0))
  var pose = Pose { ..start, eye: Vec(0.0, -20.0, eye_height), heading: 0.0 }
  expect walk(edit pose, forward, rightward).is_empty()
  expect pose.eye.distance(Vec(rightward, forward - 20.0, eye_height)) < 1e-9
}

test "a sidestep is at right angles to the gaze, toward that side of the picture" (seed: u32) {
  var rng = random.new(seed)
  for heading in [start.heading, between(edit rng, -20.0, 20.0)] {
    var pose = Pose { ..start, heading }
    lens = Camera(pose, 300.0, 200.0)
    rightward = between(edit rng, -7.0, 7.0)
    _ = walk(edit pose, 0.0, rightward)
    expect lens.depth(pose.eye).is_near(0.0, 1e-9) and pose.heading == heading

    // What's now ten meters ahead was that far to the side in the picture from before.
    spot = lens.project(pose.eye.plus(lens.forward.times(10.0)))
    expect ((spot.x - 150.0) / spot.scale).is_near(rightward, 1e-9)
  }
}

test "walking ahead crosses what was in sight, and walking backward undoes it" {
  var pose = start
  seen = hoops.sight(pose.eye, Vec.polar(pose.heading, 1.0, 0.0))
  expect not seen.is_empty()
  expect walk(edit pose, 44.0, 0.0) == seen
  expect walk(edit pose, -44.0, 0.0) == seen.reversed()
}

test "a walker stays on the ground, in the garden and out of the rims" (seed: u32) {
  var rng = random.new(seed)
  var pose = Pose { ..start, eye: Vec(0.0, 0.0, eye_height) }
  for _ in 0..12 {
    look(edit pose, between(edit rng, 0.0, tau), 0.0)
    walked = walk(edit pose, between(edit rng, 0.0, 9.0), between(edit rng, -2.0, 2.0))
    circled = circle(edit pose, between(edit rng, -0.5, 0.5))
    expect (walked + circled).all(it => it.half == :low)
    expect pose.eye.z == eye_height and pose.eye.radius() < garden_radius + 1e-6
    expect hoops.room_at(pose.eye) >= rim_radius
  }
}

// The middle lines of the rims, a point to the centimeter, wherever a walker could meet them.
const low_rims =
  Hoop.all.flat_map(hoop => hoops.rim(hoop, 5000)).filter(it => (it.z - eye_height).abs() < 0.3)

// How far a pose can look ahead before it meets a rim of this radius. It doesn't ask `room_at`.
pub fn distance_to_rim(pose: Pose, radius: F64) -> F64 {
  gaze = Vec.polar(pose.heading, 1.0, 0.0)
  var nearest = F64.infinity()
  for point in low_rims {
    offset = point.minus(pose.eye)
    ahead = offset.dot(gaze)
    half_chord_squared = radius * radius - (offset.dot(offset) - ahead * ahead)
    if ahead > 0.0 and half_chord_squared > 0.0 {
      nearest = min(nearest, ahead - half_chord_squared.sqrt())
    }
  }

  nearest
}

// Walks straight ahead by these steps, and holds the walk to what README.md says of rims. Returns
// whether the walker was stopped.
fn is_stopped(from: Pose, steps: [F64]) -> Bool {
  var pose = from, crossed = List<Opening>()
  for step in steps { crossed += walk(edit pose, step, 0.0) }

  (wanted, gone) = (steps.sum(), pose.eye.distance(from.eye))
  gaze = Vec.polar(from.heading, 1.0, 0.0)
  expect pose.eye.distance(from.eye.plus(gaze.times(gone))) < 1e-6
  expect gone <= distance_to_rim(from, rim_radius - 0.002)
  expect crossed == hoops.crossings(from.eye, pose.eye)
  if gone.is_near(wanted, 1e-6) {
    expect crossed == hoops.sight(from.eye, gaze)
    return false
  }

  expect gone >= distance_to_rim(from, rim_radius + 0.0001) - 0.05
  true
}

test "from all round the ring path, a walk at the middle reaches what was seen or meets a rim" {
  var stopped = 0
  for degree in 0..360 {
    bearing = F64(degree) * tau / 360.0
    eye = Vec.polar(bearing, viewing_radius, eye_height)
    if is_stopped(Pose { ..start, eye, heading: bearing + tau / 2.0 }, [44.0]) { stopped += 1 }
  }

  expect stopped == 114
}

test "a walk from anywhere, in uneven frames, reaches what was seen or meets a rim" (seed: u32) {
  var rng = random.new(seed)
  for reach in [20.0, 6.0] {
    eye = Vec { ..anywhere(edit rng, reach), z: eye_height }
    if hoops.room_at(eye) < rim_radius { continue }
    heading = anywhere(edit rng, 6.0).minus(eye).bearing()
    gaze = Vec.polar(heading, 1.0, 0.0)

    // It goes on until it's past the hoops.
    var steps = List<F64>()
    while steps.sum() < 9.0 - eye.dot(gaze) { steps.push(between(edit rng, 0.0, 1.75)) }
    _ = is_stopped(Pose { ..start, eye, heading }, steps)
  }
}

test "a walker who has met a rim can back away, and crosses the same openings in reverse" {
  var pose = Pose { ..start, heading: start.heading + each(-0.13, -0.05, 0.18) }
  before = pose.eye
  crossed = walk(edit pose, 44.0, 0.0)
  expect hoops.room_at(pose.eye) < 0.3
  expect walk(edit pose, -pose.eye.distance(before), 0.0) == crossed.reversed()
  expect pose.eye.distance(before) < 1e-6
}

test "the garden's edge turns a walker aside, thirty meters out" {
  var pose = Pose { ..start, eye: Vec(0.0, 29.0, eye_height), heading: 0.0 }
  expect walk(edit pose, 5.0, 0.0).is_empty()
  expect pose.eye.distance(Vec(0.0, 30.0, eye_height)) < 1e-9
  expect walk(edit pose, 1.0, 1.0).is_empty()
  expect pose.eye.radius().is_near(30.0, 1e-9) and pose.eye.x > 0.9
}
