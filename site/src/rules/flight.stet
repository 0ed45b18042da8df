// A glide along a planned path, which can leave the ground.
import ./camera { Pose }
import ./walking { move_eye }
import ./worlds { Opening }

const meters_per_second = 13.0

// Turning by a radian takes as long as going this far, so that the view never whips round.
const meters_per_radian = 4.0

// A cut is for those who'd rather see no motion. It pauses first, so a run of cuts doesn't flash.
pub type Pace = smooth | cut

pub type Flight {
  path: List<Pose>,
  // How far along the path each of its poses is.
  distances: List<F64>,
  next: Int = 1,
  seconds: F64 = 0.0,
}

pub fn Flight.new(take path: List<Pose>) -> Flight {
  var distances: List<F64> = [0.0]
  for i in 1..path.size {
    turn = (path[i].heading - path[i - 1].heading).abs()
    distances.push(
      distances[i - 1] + path[i].eye.distance(path[i - 1].eye) + turn * meters_per_radian
    )
  }

  Flight { path, distances }
}

pub fn Flight.has_landed(self) -> Bool { @next >= @path.size }

// Returns the openings that were crossed. A long frame still visits every corner of the path, since
// cutting one might cross an opening that the path goes round.
pub fn Flight.advance(edit self, edit pose: Pose, seconds: F64, pace: Pace) -> List<Opening> {
  @seconds += seconds
  length = @distances[@distances.size - 1]
  flown = match pace {
    :smooth => length * ease(@seconds / (0.4 + length / meters_per_second))
    :cut => if @seconds < 0.4 { 0.0 } else { length }
  }

  var crossed = List<Opening>()
  while not @has_landed() and @distances[@next] <= flown {
    crossed += take_pose(edit pose, @path[@next])
    @next += 1
  }

  if @has_landed() { return crossed }
  share = (flown - @distances[@next - 1]) / (@distances[@next] - @distances[@next - 1])
  crossed + take_pose(edit pose, @path[@next - 1].toward(@path[@next], share))
}

fn take_pose(edit pose: Pose, goal: Pose) -> List<Opening> {
  pose.heading = goal.heading
  pose.tilt = goal.tilt
  move_eye(edit pose, goal.eye)
}

// Goes from 0 to 1, starting and stopping gently.
pub fn ease(share: F64) -> F64 {
  t = share.clamp(0.0, 1.0)
  t * t * (3.0 - 2.0 * t)
}
