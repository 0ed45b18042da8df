// A glide along a planned path, which can leave the ground.
import ./camera { Pose }
import ./hoops
import ./worlds { Opening }

const meters_per_second = 13.0

// Turning by a radian takes as long as going this far, so that the view never whips round.
const meters_per_radian = 4.0

// A cut is for those who'd rather see no motion. It pauses first, so a run of cuts doesn't flash.
pub type Pace = smooth | cut

pub type Flight {
  path: List<Pose>,
  // How far along the path each of its poses is.
  distances: List<F64>,
  // How many of the path's crossings lie beyond each of its poses.
  counts_beyond: List<Int>,
  // The path's crossings that haven't been made yet.
  pub readonly remaining: List<Opening>,
  next: Int = 1,
  seconds: F64 = 0.0,
}
  claim @next < @path.size or @remaining.is_empty()

pub fn crossings_along(path: [Pose]) -> List<Opening> {
  var crossed = List<Opening>()
  for i in 1..path.size { crossed += hoops.crossings(path[i - 1].eye, path[i].eye) }
  crossed
}

pub fn Flight.new(take path: List<Pose>) -> Flight {
  claim result.remaining == crossings_along(old path)

  remaining = crossings_along(path)
  var distances: List<F64> = [0.0], counts_beyond: List<Int> = [remaining.size]
  for i in 1..path.size {
    (from, to) = (path[i - 1], path[i])
    turn = (to.heading - from.heading).abs()
    distances.push(distances[i - 1] + to.eye.distance(from.eye) + turn * meters_per_radian)
    counts_beyond.push(counts_beyond[i - 1] - hoops.crossings(from.eye, to.eye).size)
  }

  Flight { path, distances, counts_beyond, remaining }
}

pub fn Flight.has_landed(self) -> Bool { @next >= @path.size }

// Returns the openings that were crossed. They're the path's own, handed out as the eye passes
// them, so neither a long frame nor rounding can change where a glide ends.
pub fn Flight.advance(edit self, edit pose: Pose, seconds: F64, pace: Pace) -> List<Opening> {
  claim result + @remaining == old @remaining

  @seconds += seconds
  if pace == :cut and @seconds < 0.4 { return [] }
  length = @distances[@distances.size - 1]
  flown = match pace {
    :smooth => length * ease(@seconds / (0.4 + length / meters_per_second))
    :cut => length
  }

  while @next < @path.size and @distances[@next] <= flown { @next += 1 }
  corner = @path[@next - 1]
  if @next >= @path.size {
    pose = corner
    return replace(edit @remaining, [])
  }

  share = (flown - @distances[@next - 1]) / (@distances[@next] - @distances[@next - 1])
  pose = corner.toward(@path[@next], share)
  beyond = @counts_beyond[@next - 1] - hoops.crossings(corner.eye, pose.eye).size
  count = max(@remaining.size - max(beyond, 0), 0)
  crossed = copy @remaining[..count]
  @remaining.remove_range(0, count)
  crossed
}

// Goes from 0 to 1, starting and stopping gently.
pub fn ease(share: F64) -> F64 {
  t = share.clamp(0.0, 1.0)
  t * t * (3.0 - 2.0 * t)
}
