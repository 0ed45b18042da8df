// Where the hoops stand, and which openings a straight line passes through. Walking and looking
// both ask `crossings`, so they can't disagree about it.
//
// Three circles can't be Borromean rings, but three ellipses can, in planes at right angles. The
// trio is tipped so that each hoop touches the ground.
import math { tau }
import ./planes { Pass, Sides }
import ./space { Vec }
import ./worlds { Hoop, Opening }

pub const long_radius = 9.0
pub const short_radius = 5.6

// Half of the thickness of a hoop's rim.
pub const rim_radius = 0.24

const center_height = ((long_radius * long_radius + short_radius * short_radius) / 3.0).sqrt()
pub const center = Vec(0.0, 0.0, center_height + rim_radius)

// A line of sight this long reaches past the hoops from anywhere in the garden.
const sight_range = 200.0

const axes: List<Vec> =
  List.filled_by(3, i => Vec.polar(F64(i) * tau / 3.0, (2.0).sqrt(), 1.0).unit())

// A vector by a hoop's own axes. The rim is where `along² + across²` is 1 and `out` is 0.
pub data Local { along: F64, across: F64, out: F64 }

pub fn local(hoop: Hoop, vector: Vec) -> Local {
  Local {
    along: vector.dot(axes[Int(hoop)]) / long_radius,
    across: vector.dot(axes[(Int(hoop) + 1) % 3]) / short_radius,
    out: vector.dot(axes[(Int(hoop) + 2) % 3]),
  }
}

// A point of a hoop's plane. Its high opening is where `along` is positive.
pub fn point_in(hoop: Hoop, along: F64, across: F64) -> Vec {
  center
    .plus(axes[Int(hoop)].times(along * long_radius))
    .plus(axes[(Int(hoop) + 1) % 3].times(across * short_radius))
}

pub fn rim(hoop: Hoop, point_count: Int) -> List<Vec> {
  List.filled_by(point_count, i => {
    angle = tau * F64(i) / F64(point_count)
    point_in(hoop, angle.cos(), angle.sin())
  })
}

// Where a line meets a hoop's plane, as a share of the line's length.
data Meeting { hoop: Hoop, share: F64, is_inside_rim: Bool }

fn meeting(hoop: Hoop, from: Vec, to: Vec) -> Meeting? {
  start = local(hoop, from.minus(center))
  end = local(hoop, to.minus(center))
  if is_above(start) == is_above(end) { return none }

  share = start.out / (start.out - end.out)
  along = start.along + (end.along - start.along) * share
  across = start.across + (end.across - start.across) * share
  Meeting { hoop, share, is_inside_rim: along * along + across * across < 1.0 }
}

// A point that's exactly in a plane counts as above it, so stopping there crosses it only once.
fn is_above(point: Local) -> Bool { point.out >= 0.0 }

pub fn sides_of(point: Vec) -> Sides {
  offset = point.minus(center)
  Sides {
    gold: is_above(local(:gold, offset)),
    ruby: is_above(local(:ruby, offset)),
    azure: is_above(local(:azure, offset)),
  }
}

// The planes that a straight line goes through, in order.
pub fn passes(from: Vec, to: Vec) -> List<Pass> {
  claim planes.sides_after(sides_of(from), result) == sides_of(to)

  meetings = Hoop.all.filter_map(hoop => meeting(hoop, from, to)).sorted_by(it => it.share)
  meetings.map(it => Pass { hoop: it.hoop, is_inside_rim: it.is_inside_rim })
}

// The openings that a straight line passes through, in order.
pub fn crossings(from: Vec, to: Vec) -> List<Opening> {
  claim result == planes.crossed_by(sides_of(from), passes(from, to))

  planes.openings(sides_of(from), passes(from, to))
}

// The openings that an eye looks through. `direction` is at least a meter long.
pub fn sight(eye: Vec, direction: Vec) -> List<Opening> {
  crossings(eye, eye.plus(direction.times(sight_range)))
}

// How many lengths of `direction` it is to the last opening in sight, if there is one.
pub fn last_opening_distance(eye: Vec, direction: Vec) -> F64? {
  far = eye.plus(direction.times(sight_range))
  meetings = Hoop.all.filter_map(hoop => meeting(hoop, eye, far))
  last = try meetings.filter(it => it.is_inside_rim).max_by(it => it.share)
  last.share * sight_range
}

// How far a point is from the middle line of the nearest rim.
pub fn room_at(point: Vec) -> F64 {
  var room = F64.infinity()
  for hoop in Hoop.all { room = min(room, nearest_on(hoop, point).distance(point)) }
  room
}

// An ellipse has no formula for this, so each round treats the rim as the circle that fits it best
// at the current guess. Three rounds are good to a millimeter.
fn nearest_on(hoop: Hoop, point: Vec) -> Vec {
  target = local(hoop, point.minus(center))
  (x, y) = (target.along.abs() * long_radius, target.across.abs() * short_radius)
  spread = long_radius * long_radius - short_radius * short_radius
  var guess = Vec(1.0, 1.0, 0.0).unit()
  for _ in 0..3 {
    hub = Vec(spread * guess.x.powi(3) / long_radius, -spread * guess.y.powi(3) / short_radius, 0.0)
    reach = Vec(guess.x * long_radius, guess.y * short_radius, 0.0).distance(hub)
    next = hub.plus(Vec(x, y, 0.0).minus(hub).unit().times(reach))
    guess = Vec(max(next.x / long_radius, 0.0), max(next.y / short_radius, 0.0), 0.0).unit()
  }

  point_in(hoop, guess.x.copysign(target.along), guess.y.copysign(target.across))
}
