// Plans paths. It proposes shapes that look graceful, and only accepts one that crosses exactly the
// openings that were asked for.
import math { pi, tau }
import ./camera { Pose }
import ./flight { crossings_along, ease }
import ./hoops
import ./space { Vec, turn_between }
import ./walking { eye_height, garden_radius, viewing_radius, viewing_tilt }
import ./worlds { Opening }

const poses_per_leg = 24

// A path keeps this far from the rims if it can.
const elbow_room = 0.7

const at_rest = Vec(0.0, 0.0, 0.0)

// The low openings form a tent and the high ones a cup. These are the ways out of them.
const clearings = [Vec(0.0, 0.0, eye_height), Vec(0.0, 0.0, 17.0)]

// Every way round the ring path, nearest first: 0, a little to the left, a little to the right…
const swings =
  List.filled_by(36, i => F64((i + 1) / 2) * tau / 36.0 * if i % 2 == 0 { 1.0 } else { -1.0 })

// Whether a path sets out from this pose, and crosses just these openings.
pub fn leads(from: Pose, path: [Pose], wanted: [Opening]) -> Bool {
  path.size > 0 and path[0].eye == from.eye and crossings_along(path) == wanted
}

// Follows a line of sight through all of its openings, and then comes down on the ring path.
pub fn along_sight(from: Pose, direction: Vec) -> List<Pose>? {
  claim if result is some(path) { leads(from, path, hoops.sight(from.eye, direction)) }

  seen = hoops.sight(from.eye, direction)
  aim = steadied(from.eye, direction.unit())
  distance = try hoops.last_opening_distance(from.eye, aim)
  for clearance in [elbow_room, 0.0] {
    for overshoot in [4.0, 1.5, 0.4, 8.0, 0.02] {
      exit = from.eye.plus(aim.times(distance + overshoot))
      line = straight(from, Pose { eye: exit, heading: aim.bearing(), tilt: tilt_at(exit) })
      if exit.z < 0.2 or crossings_along(line) != seen { continue }
      path = line + (landing(last_of(line), aim.times(overshoot), clearance) else continue)
      if leads(from, path, seen) { return path }
    }
  }

  none
}

// Goes round the ring path until one opening shows by itself, and then goes through it.
pub fn through(from: Pose, opening: Opening) -> List<Pose>? {
  claim if result is some(path) { leads(from, path, [opening]) }

  way_out = try land(from)
  for swing in swings {
    approach = round_ring(last_of(way_out), swing)
    station = last_of(approach)
    direction = clear_view_of(opening, station.eye) else continue
    path = way_out + approach + (along_sight(station, direction) else continue)
    if leads(from, path, [opening]) { return path }
  }

  none
}

// Comes down on the ring path without crossing anything.
pub fn land(from: Pose) -> List<Pose>? {
  claim if result is some(path) { leads(from, path, []) }

  for clearance in [elbow_room, 0.0] {
    if landing(from, at_rest, clearance) is some(path) and leads(from, path, []) { return path }
  }

  none
}

// Walks toward a place on the ground, and stops short of any opening or rim that's in the way.
pub fn stroll(from: Pose, place: Vec) -> List<Pose>? {
  claim if result is some(path) { leads(from, path, []) }

  goal = Vec.polar(place.bearing(), min(place.radius(), garden_radius), eye_height)

  // Someone who's already close to a rim may still walk away from it.
  clearance = min(elbow_room, hoops.room_at(from.eye))
  for tenths in reverse 1..=10 {
    eye = Vec { ..from.eye.toward(goal, F64(tenths) / 10.0), z: eye_height }
    path = straight(from, facing_hoops(eye))
    if is_open(path, clearance) and leads(from, path, []) { return path }
  }

  none
}

fn landing(from: Pose, momentum: Vec, clearance: F64) -> List<Pose>? {
  if swoop(from, momentum, clearance) is some(path) { return path }
  for clearing in clearings {
    way_out = straight(from, Pose { ..from, eye: clearing })
    if not is_open(way_out, clearance) { continue }
    if swoop(last_of(way_out), at_rest, clearance) is some(rest) { return way_out + rest }
  }

  none
}

// One curve down to the ring path.
fn swoop(from: Pose, momentum: Vec, clearance: F64) -> List<Pose>? {
  coasted = from.eye.plus(momentum)
  ahead = Vec { ..coasted, z: max(coasted.z, min(from.eye.z, eye_height)) }
  for swing in swings {
    bearing = from.eye.plus(momentum.times(4.0)).bearing() + swing
    goal = facing_hoops(Vec.polar(bearing, viewing_radius, eye_height))
    behind = Vec { ..from.eye.toward(goal.eye, 0.7), z: ahead.z }
    path = leg(from, goal, t => bezier(from.eye, ahead, behind, goal.eye, t))
    if is_open(path, clearance) { return path }
  }

  none
}

fn clear_view_of(opening: Opening, eye: Vec) -> Vec? {
  side = if opening.half == :high { 1.0 } else { -1.0 }
  for (along, across) in [(0.8, 0.0), (0.65, 0.45), (0.65, -0.45), (0.35, 0.7), (0.35, -0.7)] {
    direction = hoops.point_in(opening.hoop, along * side, across).minus(eye).unit()
    if hoops.sight(eye, direction) == [opening] and room_ahead(eye, direction) > 0.4 {
      return direction
    }
  }

  none
}

// A line of sight that grazes a rim is nudged away from it, to one through the same openings.
fn steadied(eye: Vec, direction: Vec) -> Vec {
  seen = hoops.sight(eye, direction)
  nudges =
    List.filled_by(27, i => Vec(F64(i % 3 - 1), F64(i / 3 % 3 - 1), F64(i / 9 - 1)).times(0.02))
  nearby = [direction] + nudges.map(nudge => direction.plus(nudge).unit())
  alike = nearby.filter(it => hoops.sight(eye, it) == seen)
  alike.min_by(it => -min(room_ahead(eye, it), elbow_room)) else direction
}

fn is_open(path: [Pose], clearance: F64) -> Bool {
  if not crossings_along(path).is_empty() { return false }
  for i in 1..path.size {
    if room_between(path[i - 1].eye, path[i].eye) < clearance { return false }
  }

  true
}

fn room_ahead(eye: Vec, direction: Vec) -> F64 {
  room_between(eye, eye.plus(direction.times(45.0)))
}

// About how near a line comes to a rim. It takes long steps where the rims are far away.
fn room_between(from: Vec, to: Vec) -> F64 {
  length = from.distance(to)
  var least = hoops.room_at(to), done = 0.0
  while done < length {
    point = from.toward(to, done / length)
    room = hoops.room_at(point)
    least = min(least, room)
    done += max(room / 2.0, 0.1)
  }

  least
}

fn facing_hoops(eye: Vec) -> Pose {
  Pose { eye, heading: eye.bearing() + pi, tilt: viewing_tilt }
}

// The higher the eye, the more it looks down, so the garden stays in view.
fn tilt_at(eye: Vec) -> F64 { viewing_tilt - (eye.z - eye_height) / garden_radius }

fn last_of(path: [Pose]) -> Pose { path[path.size - 1] }

fn straight(from: Pose, to: Pose) -> List<Pose> { leg(from, to, t => from.eye.toward(to.eye, t)) }

fn round_ring(from: Pose, swing: F64) -> List<Pose> {
  List.filled_by(poses_per_leg + 1, i => {
    angle = swing * F64(i) / F64(poses_per_leg)
    eye = Vec.polar(from.eye.bearing() + angle, viewing_radius, eye_height)
    Pose { ..from, eye, heading: from.heading + angle }
  })
}

// The eye follows `place`, while the gaze turns gently from one pose's to the other's.
fn leg(from: Pose, to: Pose, place: fn(F64) -> Vec) -> List<Pose> {
  turned = Pose { ..to, heading: from.heading + turn_between(from.heading, to.heading) }
  List.filled_by(poses_per_leg + 1, i => {
    t = F64(i) / F64(poses_per_leg)
    Pose { ..from.toward(turned, ease(t)), eye: place(t) }
  })
}

fn bezier(a: Vec, b: Vec, c: Vec, d: Vec, t: F64) -> Vec {
  (ab, bc, cd) = (a.toward(b, t), b.toward(c, t), c.toward(d, t))
  ab.toward(bc, t).toward(bc.toward(cd, t), t)
}
