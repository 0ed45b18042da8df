import random { Rng }
import ./places { between }
import ./walking { eye_height, viewing_radius }
import ./worlds { Hoop, high, low }

// A wanderer without a page.
type Trip { pose: Pose = walking.start, course: Course = Course(), crossed: List<Opening> = [] }

// Frames this short tell apart two crossings that are a few centimeters from each other.
const frame = 0.002

fn Trip.run_until_crossed(edit self, count: Int) {
  while @crossed.size < count {
    expect not @course.ahead().is_empty()
    @crossed += @course.advance(edit @pose, frame, :smooth)
  }
}

fn Trip.run_to_rest(edit self) {
  while @course.is_gliding() or not @course.ahead().is_empty() {
    @crossed += @course.advance(edit @pose, 0.1, :smooth)
  }

  expect @pose.eye.z.is_near(eye_height, 1e-6)
}

// A direction through some point of a hoop's span.
fn any_view(edit rng: Rng, eye: Vec) -> Vec {
  spot = Vec.polar(between(edit rng, 0.0, 6.3), rng.float().sqrt(), 0.0)
  hoops.point_in(Hoop.all[rng.below(3)], spot.x, spot.y).minus(eye).unit()
}

// A trip that's between two crossings of a glide through two or three openings.
fn between_crossings(edit rng: Rng, seen_count: Int) -> Trip {
  loop {
    var trip = Trip {}
    _ = walking.circle(edit trip.pose, between(edit rng, 0.0, 2.1))
    direction = any_view(edit rng, trip.pose.eye)
    seen = hoops.sight(trip.pose.eye, direction)
    if seen.size != seen_count { continue }
    expect trip.course.go_toward(trip.pose, direction)
    trip.run_until_crossed(1 + rng.below(seen_count - 1))
    expect trip.crossed + trip.course.ahead() == seen
    if trip.crossed.size < seen_count { return trip }
  }
}

test "stopping between two crossings makes no more, and comes down on the path" (seed: u32) {
  var rng = random.new(seed)
  var trip = between_crossings(edit rng, each(2, 3))
  so_far = trip.crossed
  trip.course.stop(trip.pose)
  trip.run_to_rest()
  expect trip.crossed == so_far and trip.pose.eye.radius().is_near(viewing_radius, 1e-6)
}

test "choosing another view between two crossings goes where that one leads" (seed: u32) {
  var rng = random.new(seed)
  var trip = between_crossings(edit rng, each(2, 3))
  trip.course.then_cross(high(:gold))
  direction = any_view(edit rng, trip.pose.eye)
  expected = trip.crossed + hoops.sight(trip.pose.eye, direction)
  expect trip.course.go_toward(trip.pose, direction)
  trip.run_to_rest()
  expect trip.crossed == expected
}

test "turning back between two crossings undoes just those that were made" (seed: u32) {
  var rng = random.new(seed)
  var trip = between_crossings(edit rng, each(2, 3))
  so_far = trip.crossed
  trip.course.follow(trip.pose, so_far.reversed())
  trip.run_to_rest()
  expect trip.crossed == so_far + so_far.reversed()
}

test "a glide goes on past a click on the open sky, and then makes a queued crossing" {
  var trip = Trip {}
  expect trip.course.go_toward(trip.pose, hoops.point_in(:ruby, -0.9, 0.0).minus(trip.pose.eye))
  trip.course.then_cross(high(:gold))
  expect not trip.course.go_toward(trip.pose, Vec(0.0, 0.0, 1.0))
  trip.run_to_rest()
  expect trip.crossed == [low(:ruby), high(:gold)]
}

// No real place is known to have no way down, so this one isn't a place at all.
test "with no way down, a glide goes on and is undone, and with no path a queue is dropped" {
  nowhere = Pose { ..walking.start, eye: Vec(F64.nan(), 0.0, 0.0) }
  var rng = random.new(0)
  var trip = between_crossings(edit rng, 2)
  (so_far, unstopped) = (trip.crossed, trip.course.ahead())
  trip.course.follow(nowhere, [high(:azure)])
  trip.run_to_rest()
  expect trip.crossed == so_far + unstopped + unstopped + [high(:azure)]

  var lost = Trip { pose: nowhere }
  lost.course.then_cross(low(:gold))
  expect lost.course.advance(edit lost.pose, frame, :smooth).is_empty()
  expect lost.course.ahead().is_empty()
}
