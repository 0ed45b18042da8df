// The crossings that the wanderer has set out to make, and the glide that's making the first of
// them.
import ./camera { Pose }
import ./flight { Flight, Pace }
import ./hoops
import ./laws
import ./pilot
import ./space { Vec }
import ./worlds { Opening, World, end_of }

pub type Course { glide: Flight? = none, queued: List<Opening> = [] }

pub fn Course.new() -> Course { Course {} }

pub fn Course.is_gliding(self) -> Bool { @glide is not none }

pub fn Course.ahead(self) -> List<Opening> { @left_of_glide() + @queued }

fn Course.left_of_glide(self) -> [Opening] {
  if @glide is some(glide) { glide.remaining } else { [] }
}

// Returns the openings that were crossed. They come off the front of what's ahead, and the rest
// stays, unless the pilot finds no path through the next one.
pub fn Course.advance(edit self, edit pose: Pose, seconds: F64, pace: Pace) -> List<Opening> {
  claim result + @ahead() == old @ahead()
    or (result.is_empty()
      and @ahead().is_empty()
      and pilot.through(old pose, (old @ahead())[0]) is none)

  if edit @glide is some(glide) {
    crossed = glide.advance(edit pose, seconds, pace)
    if glide.has_landed() { @glide = none }
    return crossed
  }

  opening = @queued.first() else return []
  if pilot.through(pose, opening) is some(path) {
    @glide = Flight(path)
    @queued.remove(0)
  } else {
    @queued = []
  }

  []
}

// Sets off for whatever is down a line of sight. Returns false if there's nowhere to go.
pub fn Course.go_toward(edit self, from: Pose, direction: Vec) -> Bool {
  claim if result {
    @ahead() == hoops.sight(from.eye, direction)
  } else {
    identical(self, old self)
  }

  path = path_toward(from, direction) else return false
  self = Course { glide: Flight(path) }
  true
}

fn path_toward(from: Pose, direction: Vec) -> List<Pose>? {
  if not hoops.sight(from.eye, direction).is_empty() { return pilot.along_sight(from, direction) }
  if direction.z >= 0.0 { return none }
  pilot.stroll(from, from.eye.plus(direction.times(-from.eye.z / direction.z)))
}

// Comes down in the world that the wanderer is in now. If there's no way down, the glide goes on.
pub fn Course.stop(edit self, from: Pose) {
  claim @ahead().is_empty() or pilot.land(from) is none

  @queued = []
  if @is_gliding() and pilot.land(from) is some(path) { @glide = Flight(path) }
}

// Drops any other plans, and makes these crossings. A glide that can't be stopped is undone first.
pub fn Course.follow(edit self, from: Pose, way: [Opening]) {
  claim @ahead() == way or pilot.land(from) is none
  claim every world: World { end_of(world, @ahead()) == end_of(world, way) }

  @stop(from)
  unstopped = copy @left_of_glide()
  @queued = unstopped.reversed() + way

  prove @ahead() == unstopped + (unstopped.reversed() + way)
  proof laws.a_detour_undone_changes_nothing(unstopped, way)
}

pub fn Course.then_cross(edit self, opening: Opening) {
  claim @ahead() == old @ahead() + [opening]

  @queued.push(opening)
}
