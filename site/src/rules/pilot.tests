import random { Rng }
import ./flight { Flight, measured_so_far }
import ./places { anywhere, between }
import ./worlds { Hoop }

// Flies a path in uneven frames, and returns what was really crossed.
fn fly(edit rng: Rng, take pose: Pose, path: List<Pose>?) -> List<Opening> {
  var trip = Flight(path else panic("no path was found"))
  var crossed = List<Opening>()
  while not trip.has_landed() {
    crossed += trip.advance(edit pose, between(edit rng, 0.0, 0.25), :smooth)
    expect pose.eye.z > 0.1 and crossed == measured_so_far(trip, pose)
  }

  expect pose.eye.z.is_near(eye_height, 1e-6)
  crossed
}

// A flight may begin on the lawn, among the hoops, or in the middle of another flight.
fn starts(edit rng: Rng) -> List<Pose> {
  on_lawn = Vec { ..anywhere(edit rng, 21.0), z: eye_height }
  among_hoops = Vec { ..anywhere(edit rng, 7.0), z: eye_height }
  [on_lawn, among_hoops, anywhere(edit rng, 7.0)].map(facing_hoops)
}

test "a glide along a line of sight crosses just what was seen" (seed: u32, hoop: Hoop) {
  var rng = random.new(seed)
  for pose in starts(edit rng) {
    spot = Vec.polar(between(edit rng, 0.0, tau), rng.float().sqrt(), 0.0)
    direction = hoops.point_in(hoop, spot.x, spot.y).minus(pose.eye).unit()
    expect fly(edit rng, pose, along_sight(pose, direction)) == hoops.sight(pose.eye, direction)
  }
}

test "any one opening can be crossed by itself, from anywhere" (seed: u32, opening: Opening) {
  var rng = random.new(seed)
  for pose in starts(edit rng) {
    expect fly(edit rng, pose, through(pose, opening)) == [opening]
  }
}

test "landing and strolling cross nothing" (seed: u32) {
  var rng = random.new(seed)
  for pose in starts(edit rng) {
    expect fly(edit rng, pose, land(pose)).is_empty()
    path = stroll(pose, anywhere(edit rng, 40.0)) else continue
    expect fly(edit rng, pose, path).is_empty()
  }
}

test "a stroll across open lawn arrives" {
  path = stroll(walking.start, Vec(-20.0, 0.0, 0.0)) else panic("the lawn is open")
  expect last_of(path).eye.distance(Vec(-20.0, 0.0, eye_height)) < 1e-6
}

test "there's a way out from just under the hoops' center, and from just over it" {
  var rng = random.new(0)
  pose = facing_hoops(each(Vec(0.26, 0.01, 5.55), Vec(1.2, -1.26, 4.0), Vec(0.0, 0.1, 7.0)))
  expect fly(edit rng, pose, land(pose)).is_empty()
}

test "a walker who has met a rim can still glide through any opening, or stroll back" (
  opening: Opening,
) {
  var rng = random.new(0)
  var pose = Pose { ..walking.start, heading: walking.start.heading + each(-0.13, -0.05, 0.18) }
  _ = walking.walk(edit pose, 44.0, 0.0)
  expect hoops.room_at(pose.eye) < 0.3
  expect fly(edit rng, pose, through(pose, opening)) == [opening]
  behind = pose.eye.minus(Vec.polar(pose.heading, 2.0, 0.0))
  expect fly(edit rng, pose, stroll(pose, behind)).is_empty()
}
