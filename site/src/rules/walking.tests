import random
import ./camera { Camera }
import ./places { between }

test "a walk round the ring path crosses nothing, and ends where it began" {
  var pose = start
  expect circle(edit pose, tau).is_empty()
  expect pose.eye.distance(start.eye) < 1e-6
}

test "facing north, a step ahead goes north and a step to the right goes east" {
  (forward, rightward) = each((3.0, 0.0), (-3.0, 0.0), (0.0, 10.0), (0.0, -10.0), (3.0, 4.0))
  var pose = Pose { ..start, eye: Vec(0.0, -20.0, eye_height), heading: 0.0 }
  expect walk(edit pose, forward, rightward).is_empty()
  expect pose.eye.distance(Vec(rightward, forward - 20.0, eye_height)) < 1e-9
}

test "a sidestep is at right angles to the gaze, toward that side of the picture" (seed: u32) {
  var rng = random.new(seed)
  for heading in [start.heading, between(edit rng, -20.0, 20.0)] {
    var pose = Pose { ..start, heading }
    lens = Camera(pose, 300.0, 200.0)
    rightward = between(edit rng, -7.0, 7.0)
    _ = walk(edit pose, 0.0, rightward)
    expect lens.depth(pose.eye).is_near(0.0, 1e-9) and pose.heading == heading

    // What's now ten meters ahead was that far to the side in the picture from before.
    spot = lens.project(pose.eye.plus(lens.forward.times(10.0)))
    expect ((spot.x - 150.0) / spot.scale).is_near(rightward, 1e-9)
  }
}

test "walking ahead crosses what was in sight, and walking backward undoes it" {
  var pose = start
  seen = hoops.sight(pose.eye, Vec.polar(pose.heading, 1.0, 0.0))
  expect not seen.is_empty()
  expect walk(edit pose, 44.0, 0.0) == seen
  expect walk(edit pose, -44.0, 0.0) == seen.reversed()
}

test "a walker stays on the ground, in the garden and out of the rims" (seed: u32) {
  var rng = random.new(seed)
  var pose = Pose { ..start, eye: Vec(0.0, 0.0, eye_height) }
  for _ in 0..12 {
    look(edit pose, between(edit rng, 0.0, tau), 0.0)
    walked = walk(edit pose, between(edit rng, 0.0, 9.0), between(edit rng, -2.0, 2.0))
    circled = circle(edit pose, between(edit rng, -0.5, 0.5))
    expect (walked + circled).all(it => it.half == :low)
    expect pose.eye.z == eye_height and pose.eye.radius() < garden_radius + 1e-6
    expect hoops.room_at(pose.eye) >= rim_clearance
  }
}
