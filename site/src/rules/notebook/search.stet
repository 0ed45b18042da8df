// The search for the shortest ways on the map, and the proof that none is shorter.
part of notebook

// The best way that's known to each world, from one start.
type Ways = Map<World, List<Opening>>

// This ends, since each shortcut either adds a world or shortens a way.
fn shortest_ways(passages: [Passage], start: World) -> Ways {
  claim are_ways_from(result, passages, start) and is_settled(result, passages)

  var ways = Ways()
  ways[start] = []
  while shortcut(ways, passages) is some((near, opening)) {
    invariant are_ways_from(ways, passages, start)

    ways[near.through(opening)] = ways[near] + [opening]
  }

  ways
}

fn shortcut(ways: Ways, passages: [Passage]) -> (World, Opening)? {
  for Passage { from, opening } in passages {
    for near in [from, from.through(opening)] {
      if is_shortcut(ways, near, opening) { return (near, opening) }
    }
  }

  none
}

// Whether this crossing reaches a world that has no way yet, or reaches it sooner.
fn is_shortcut(ways: Ways, near: World, opening: Opening) -> Bool {
  way = ways.get(near) else return false
  known = ways.get(near.through(opening)) else return true
  way.size + 1 < known.size
}

spec fn are_ways_from(ways: Ways, passages: [Passage], start: World) -> Bool {
  ways.get(start) is some(stay)
    and stay.is_empty()
    and every world, way in ways { leads_by_map(passages, start, way, world) }
}

spec fn is_settled(ways: Ways, passages: [Passage]) -> Bool {
  every it in passages {
    not is_shortcut(ways, it.from, it.opening)
      and not is_shortcut(ways, it.from.through(it.opening), it.opening)
  }
}

// Once no shortcut is left, a route on the map has a way to both of its ends or to neither, and the
// way to its far end is no longer than going along it.
proof fn no_route_beats_settled_ways(
  ways: Ways,
  passages: [Passage],
  start: World,
  route: [Opening],
) {
  require is_settled(ways, passages)
  claim if keeps_to(passages, start, route) {
    ways.has(start) == ways.has(end_of(start, route))
      and if ways.get(start) is some(near) and ways.get(end_of(start, route)) is some(far) {
        far.size <= near.size + route.size
      }
  }

  if route.size > 0 {
    no_route_beats_settled_ways(ways, passages, start, route[..route.size - 1])
  }
}
