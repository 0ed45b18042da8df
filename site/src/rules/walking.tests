import random
import ./places { between }

test "a walk round the ring path crosses nothing, and ends where it began" {
  var pose = start
  expect circle(edit pose, tau).is_empty()
  expect pose.eye.distance(start.eye) < 1e-6
}

test "walking ahead crosses what was in sight, and walking backward undoes it" {
  var pose = start
  seen = hoops.sight(pose.eye, Vec.polar(pose.heading, 1.0, 0.0))
  expect not seen.is_empty()
  expect walk(edit pose, 44.0, 0.0) == seen
  expect walk(edit pose, -44.0, 0.0) == seen.reversed()
}

test "a walker stays on the ground, in the garden and out of the rims" (seed: u32) {
  var rng = random.new(seed)
  var pose = Pose { ..start, eye: Vec(0.0, 0.0, eye_height) }
  for _ in 0..12 {
    look(edit pose, between(edit rng, 0.0, tau), 0.0)
    walked = walk(edit pose, between(edit rng, 0.0, 9.0), between(edit rng, -2.0, 2.0))
    circled = circle(edit pose, between(edit rng, -0.5, 0.5))
    expect (walked + circled).all(it => it.half == :low)
    expect pose.eye.z == eye_height and pose.eye.radius() < garden_radius + 1e-6
    expect hoops.room_at(pose.eye) >= rim_clearance
  }
}
