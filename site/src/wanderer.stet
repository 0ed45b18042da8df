// Where the wanderer is standing, and what moves them.
import ./journey
import ./keys
import ./rules/course { Course }
import ./rules/flight { Pace }
import ./rules/space { Vec }
import ./rules/walking
import ./rules/worlds { Opening, World }

const meters_per_second = 7.0
const radians_per_second = 1.6

pub var pose = walking.start
var plans = Course()

// The crossings that the wanderer has set out to make, and hasn't made yet.
pub live ahead = @plans.ahead()

pub live is_gliding = @plans.is_gliding()
pub live is_at_rest = not @is_gliding and @ahead.is_empty()
pub live can_swap = @is_at_rest and not journey.muddle.is_tidy(journey.here)
pub live can_take_back = @is_at_rest and journey.can_take_back

pub fn advance(seconds: F64, pace: Pace) {
  if not @is_at_rest {
    journey.cross(@plans.advance(edit @pose, seconds, pace))
  } else if keys.is_any_held {
    obey_keys(seconds)
  }
}

fn obey_keys(seconds: F64) {
  turn = radians_per_second * seconds
  look(keys.axis(:turn_right, :turn_left) * turn, keys.axis(:look_up, :look_down) * turn / 2.0)
  distance = meters_per_second * seconds
  walk(keys.axis(:forward, :backward) * distance, keys.axis(:right, :left) * distance)
}

// These three wait until a route is over, since one stray crossing would change where it ends.
pub fn walk(forward: F64, rightward: F64) {
  if @is_at_rest { journey.cross(walking.walk(edit @pose, forward, rightward)) }
}

pub fn circle(angle: F64) {
  if @is_at_rest { journey.cross(walking.circle(edit @pose, angle)) }
}

pub fn look(rightward: F64, upward: F64) {
  if @is_at_rest { walking.look(edit @pose, rightward, upward) }
}

pub fn swap() {
  if @can_swap { journey.swap() }
}

pub fn take_back() {
  if @can_take_back { journey.take_back() }
}

pub fn go_toward(direction: Vec) -> Bool { @plans.go_toward(@pose, direction) }

pub fn follow(way: [Opening]) { @plans.follow(@pose, way) }

pub fn go_to(world: World) {
  if journey.book.way_to(world) is some(way) { follow(way) }
}

pub fn then_cross(opening: Opening) { @plans.then_cross(opening) }

pub fn stop() { @plans.stop(@pose) }

pub fn return_to_start() {
  @pose = walking.start
  @plans = Course()
}
