import random
import ./places { anywhere, between }
import ./worlds { World, high, low }

fn round_loop(corners: [Vec]) -> List<Opening> {
  var crossed = List<Opening>()
  for i, corner in corners {
    crossed += crossings(corner, corners[(i + 1) % corners.size])
  }

  crossed
}

fn normal(hoop: Hoop) -> Vec { axes[(Int(hoop) + 2) % 3] }

test "each hoop rests on the ground" {
  lowest = rim(each(Hoop.gold, Hoop.ruby, Hoop.azure), 720).map(it => it.z).min() else 9.0
  expect lowest.is_near(rim_radius, 0.001)
}

// A rim that misses another's span isn't linked with it. Each hoop also goes in at one half of a
// second hoop and out at the other, in a cycle, which is how Borromean rings hold together.
test "the hoops are Borromean rings" {
  (threaded, hoop) = each((Hoop.ruby, Hoop.azure), (Hoop.azure, Hoop.gold), (Hoop.gold, Hoop.ruby))
  beside_rim = rim(threaded, 90).map(it => it.plus(normal(threaded).times(0.01)))
  crossed = round_loop(beside_rim)
  expect crossed.size == 2 and crossed.has(low(hoop)) and crossed.has(high(hoop))
}

test "a step through a hoop's upper end is high, its lower end is low, and beyond it is nothing" {
  hoop = each(Hoop.gold, Hoop.ruby, Hoop.azure)
  cases: List<(F64, List<Opening>)> = [(0.9, [high(hoop)]), (-0.9, [low(hoop)]), (1.1, [])]
  for (along, expected) in cases {
    point = point_in(hoop, along, 0.1)
    expect crossings(point.plus(normal(hoop)), point.minus(normal(hoop))) == expected
    expect (point.z > center.z) == (along > 0.0)
  }
}

test "walking a line backward crosses the same openings in reverse" (seed: u32) {
  var rng = random.new(seed)
  (from, to) = (anywhere(edit rng, 12.0), anywhere(edit rng, 12.0))
  expect passes(to, from) == passes(from, to).reversed()
  expect crossings(to, from) == crossings(from, to).reversed()
}

test "small steps along a line of sight cross what was seen" (seed: u32) {
  var rng = random.new(seed)
  eye = anywhere(edit rng, 20.0)
  direction = anywhere(edit rng, 5.0).minus(eye).unit()
  var walked = List<Opening>()
  for step in 0..200 {
    (near, far) = (F64(step) / 4.0, F64(step + 1) / 4.0)
    walked += crossings(eye.plus(direction.times(near)), eye.plus(direction.times(far)))
  }

  expect walked == sight(eye, direction)
}

// This is what sightlines.stet takes for granted.
test "uneven steps along a line find the same passes as one look" (seed: u32) {
  var rng = random.new(seed)
  eye = anywhere(edit rng, 20.0)
  far = eye.plus(anywhere(edit rng, 7.0).minus(eye).unit().times(sight_range))
  stops = [eye]
    + List.filled_by(40, _ => rng.float().powi(3)).sorted().map(it => eye.toward(far, it))
    + [far]
  expect List.filled_by(41, i => passes(stops[i], stops[i + 1])).flat_map(it => it)
    == passes(eye, far)
}

test "a line through the place where two planes meet reaches one world, however it's cut" (
  seed: u32,
  cut: Hoop,
) {
  var rng = random.new(seed)
  tie = point_in(cut, 0.0, between(edit rng, -2.0, 2.0))
  from = anywhere(edit rng, 20.0)
  to = from.toward(tie, 2.0)
  inside = passes(from, to).filter(it => it.is_inside_rim).map(it => it.hoop)
  expect not inside.has(cut) or inside.has(planes.divider(cut))
  for stop in [tie, from.toward(tie, rng.float())] {
    stepped = crossings(from, stop) + crossings(stop, to)
    expect World.home.follow(stepped) == World.home.follow(crossings(from, to))
  }
}

test "a loop in midair that goes round no rim ends in its own world" (seed: u32, world: World) {
  var rng = random.new(seed)

  // Seams would be on the lines where two openings meet, or at the point where all three do.
  on_axis = center.plus(axes[rng.below(3)].times(10.0 * rng.float() - 5.0))
  for middle in [center, on_axis, anywhere(edit rng, 8.0)] {
    room = 0.99 * room_at(middle)
    corners =
      List.filled_by(5, _ => middle.plus(anywhere(edit rng, 7.0).minus(center).unit().times(room)))
    expect world.follow(round_loop(corners)) == world
    expect world.follow(round_loop(corners + [middle])) == world
    straight_through = [corners[0], middle.toward(corners[0], -1.0), corners[1]]
    expect world.follow(round_loop(straight_through)) == world
  }
}

test "the distance to the rims is what a slow search finds" (seed: u32) {
  var rng = random.new(seed)
  point = anywhere(edit rng, 10.0)
  slow = Hoop.all.flat_map(hoop => rim(hoop, 2000)).map(it => it.distance(point)).min() else 0.0
  expect room_at(point).is_near(slow, 0.015)
}
