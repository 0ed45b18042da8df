// Where the wanderer is standing, and what moves them.
import ./journey
import ./keys
import ./rules/camera { Pose }
import ./rules/flight { Flight, Pace }
import ./rules/hoops
import ./rules/pilot
import ./rules/space { Vec }
import ./rules/walking
import ./rules/worlds { Opening, World }

const meters_per_second = 7.0
const radians_per_second = 1.6

pub var pose = walking.start
var glide: Flight? = none

// The crossings that the wanderer has set out to make, and hasn't made yet.
pub var ahead: List<Opening> = []

pub live is_gliding = @glide is not none
pub live is_at_rest = not @is_gliding and @ahead.is_empty()

pub fn advance(seconds: F64, pace: Pace) {
  if edit @glide is some(glide) {
    crossed = glide.advance(edit @pose, seconds, pace)
    if glide.has_landed() { @glide = none }
    @ahead.remove_range(0, min(crossed.size, @ahead.size))
    journey.cross(crossed)
  } else if @ahead.first() is some(opening) {
    if pilot.through(@pose, opening) is some(path) { @glide = Flight(path) } else { stop() }
  } else if keys.is_any_held {
    obey_keys(seconds)
  }
}

fn obey_keys(seconds: F64) {
  turn = radians_per_second * seconds
  look(keys.axis(:turn_right, :turn_left) * turn, keys.axis(:look_up, :look_down) * turn / 2.0)
  distance = meters_per_second * seconds
  walk(keys.axis(:forward, :backward) * distance, keys.axis(:right, :left) * distance)
}

// A glide can't be steered, so these three wait until it's over.
pub fn walk(forward: F64, rightward: F64) {
  if not @is_gliding { journey.cross(walking.walk(edit @pose, forward, rightward)) }
}

pub fn circle(angle: F64) {
  if not @is_gliding { journey.cross(walking.circle(edit @pose, angle)) }
}

pub fn look(rightward: F64, upward: F64) {
  if not @is_gliding { walking.look(edit @pose, rightward, upward) }
}

// Sets off for whatever is down a line of sight. Returns false if there's nowhere to go.
pub fn go_toward(direction: Vec) -> Bool {
  path = path_toward(@pose, direction) else return false
  @glide = Flight(path)
  @ahead = hoops.sight(@pose.eye, direction)
  true
}

fn path_toward(from: Pose, direction: Vec) -> List<Pose>? {
  if not hoops.sight(from.eye, direction).is_empty() { return pilot.along_sight(from, direction) }
  if direction.z >= 0.0 { return none }
  pilot.stroll(from, from.eye.plus(direction.times(-from.eye.z / direction.z)))
}

// Drops any other plans, and makes these crossings.
pub fn follow(way: [Opening]) {
  stop()
  @ahead = way
}

pub fn go_to(world: World) {
  if journey.book.way_to(world) is some(way) { follow(way) }
}

pub fn then_cross(opening: Opening) { @ahead.push(opening) }

// Comes down in the world that the wanderer is in now.
pub fn stop() {
  @ahead = []
  if @is_gliding and pilot.land(@pose) is some(path) { @glide = Flight(path) }
}

pub fn return_to_start() {
  @pose = walking.start
  @glide = none
  @ahead = []
}
