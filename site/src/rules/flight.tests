import ./space { Vec }
import ./worlds { low }

// What lies between the start of a flight and the eye, by the geometry and not by the flight's
// plan.
pub fn measured_so_far(flight: Flight, pose: Pose) -> List<Opening> {
  crossings_along(flight.path[..flight.next] + [pose])
}

// It goes round the Gold rim and back through the opening, where a shortcut would cross nothing.
fn hairpin() -> List<Pose> {
  (inside, outside) = (hoops.point_in(:gold, -0.9, 0.1), hoops.point_in(:gold, -1.1, 0.1))
  lift = Vec(0.0, 0.0, 0.3)
  [
    inside.plus(lift),
    outside.plus(lift),
    outside.minus(lift),
    inside.minus(lift),
    inside.plus(lift),
  ].map(eye => Pose { eye, heading: 0.0, tilt: 0.0 })
}

test "a crossing is made in the frame where the eye goes through, however long the frames are" {
  seconds = each(0.001, 0.016, 0.25, 60.0)
  var pose = hairpin()[0], flight = Flight(hairpin()), crossed = List<Opening>()
  while not flight.has_landed() {
    crossed += flight.advance(edit pose, seconds, :smooth)
    expect crossed == measured_so_far(flight, pose)
  }

  expect crossed == [low(:gold)] and pose == hairpin()[4]
}

test "a glide that turns into a cut waits where it is, and then lands" {
  var pose = hairpin()[0], flight = Flight(hairpin())
  expect flight.advance(edit pose, 0.3, :smooth).is_empty()
  waiting = pose
  expect flight.advance(edit pose, 0.05, :cut).is_empty() and pose == waiting
  expect flight.advance(edit pose, 0.1, :cut) == [low(:gold)] and flight.has_landed()
}
