// Getting about on foot. Each way of moving returns the openings that it crossed, in order.
import math { tau }
import ./camera { Pose }
import ./hoops { rim_radius }
import ./space { Vec, turn_between }
import ./worlds { Opening }

pub const eye_height = 2.1
pub const garden_radius = 30.0

// The radius of the ring path, from which the hoops just fill the picture.
pub const viewing_radius = 22.0
pub const viewing_tilt = 0.21

// A move is taken in strides this short, so that none can skim more than 2 mm into a rim.
const longest_stride = 0.05

pub const start = Pose {
  eye: Vec.polar(4.16, viewing_radius, eye_height),
  heading: 4.16 - tau / 2.0,
  tilt: viewing_tilt,
}

pub fn walk(edit pose: Pose, forward: F64, rightward: F64) -> List<Opening> {
  offset =
    Vec.polar(pose.heading, forward, 0.0).plus(Vec.polar(pose.heading + tau / 4.0, rightward, 0.0))
  count = stride_count(offset.length())
  var crossed = List<Opening>()
  for _ in 0..count {
    crossed += stride(edit pose, pose.eye.plus(offset.times(1.0 / F64(count))))
  }

  crossed
}

// Walks round the hoops by an angle, and turns to face them on the way.
pub fn circle(edit pose: Pose, angle: F64) -> List<Opening> {
  count = stride_count(angle.abs() * max(pose.eye.radius(), 1.0))
  var crossed = List<Opening>()
  for _ in 0..count {
    step = angle / F64(count)
    bearing = pose.eye.bearing() + step
    crossed += stride(edit pose, Vec.polar(bearing, pose.eye.radius(), pose.eye.z))
    pose.heading += step
    pose.heading += turn_between(pose.heading, bearing + tau / 2.0) * 2.0 * step.abs()
  }

  crossed
}

pub fn look(edit pose: Pose, rightward: F64, upward: F64) {
  pose.heading += rightward
  pose.tilt = (pose.tilt + upward).clamp(-0.3, 0.9)
}

fn stride_count(distance: F64) -> Int { (distance / longest_stride).ceil().to_int_clamped(0) }

// A rim stops the walker just where it's drawn, so every view that shows can be walked into.
// Sliding round it would take them off the line of sight that they set out along, and perhaps into
// a world that they hadn't seen.
fn stride(edit pose: Pose, wish: Vec) -> List<Opening> {
  claim result == hoops.crossings(old pose.eye, pose.eye)

  is_outside = wish.radius() > garden_radius
  goal = if is_outside { Vec.polar(wish.bearing(), garden_radius, wish.z) } else { wish }
  room = hoops.room_at(goal)
  if room < rim_radius and room < hoops.room_at(pose.eye) { return [] }
  hoops.crossings(replace(edit pose.eye, goal), goal)
}
