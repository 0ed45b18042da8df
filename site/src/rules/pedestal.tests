import math { pi, tau }
import ./camera { Pose }
import ./walking

test "it's wholly in sight at the start, in any window" {
  (wide, tall) = each((920.0, 800.0), (664.0, 768.0), (2200.0, 1000.0), (390.0, 496.0))
  lens = Camera(walking.start, wide, tall)
  spot = lens.project(foot)
  expect spot.x - 0.55 * spot.scale > 0.0 and spot.y < tall
  expect keepsake_height * spot.scale > tall / 9.0
  expect is_at(lens, spot.x, spot.y - 5.0, Muddle.first(), :home)
}

test "round the ring path, it's the wanderer's own just where no opening is in between" {
  var own = 0, others = 0
  for step in 0..360 {
    bearing = F64(step) * tau / 360.0
    eye = Vec.polar(bearing, walking.viewing_radius, walking.eye_height)
    lens = Camera(Pose { eye, heading: bearing + pi, tilt: walking.viewing_tilt }, 920.0, 800.0)
    middle = Vec { ..top, z: 1.0 }
    spot = lens.project(middle)
    is_own = hoops.crossings(eye, middle).is_empty()
    expect is_at(lens, spot.x, spot.y, Muddle.first(), :home) == is_own
    if is_own { own += 1 } else { others += 1 }

    // The line that W walks passes over it, even with its sunburst.
    returned = Muddle.first().after_swap(:home).after_swap(:snow)
    expect not is_at(lens, spot.x, lens.horizon, returned, :snow)
  }

  expect own > 200 and others > 60
}

test "it stops nobody, and can't be clicked from beyond it" {
  var pose = Pose { ..walking.start, heading: foot.minus(walking.start.eye).bearing() }
  _ = walking.walk(edit pose, 11.0, 0.0)
  expect (pose.eye.distance(walking.start.eye) - 11.0).abs() < 0.01
  lens = Camera(pose, 920.0, 800.0)
  spot = lens.project(top)
  expect not is_at(lens, spot.x, spot.y, Muddle.first(), :home)
}
