// Where the wanderer is standing, and what moves them.
import ./journey
import ./keys
import ./rules/walking

const meters_per_second = 7.0
const radians_per_second = 1.6

pub var pose = walking.start

pub fn advance(seconds: F64) {
  if not keys.is_any_held { return }
  turn = radians_per_second * seconds
  look(keys.axis(:turn_right, :turn_left) * turn, keys.axis(:look_up, :look_down) * turn / 2.0)
  distance = meters_per_second * seconds
  walk(keys.axis(:forward, :backward) * distance, keys.axis(:right, :left) * distance)
}

pub fn walk(forward: F64, rightward: F64) {
  journey.cross(walking.walk(edit @pose, forward, rightward))
}

pub fn circle(angle: F64) { journey.cross(walking.circle(edit @pose, angle)) }

pub fn look(rightward: F64, upward: F64) { walking.look(edit @pose, rightward, upward) }
