// The map: the passages that have been walked, and the routes that keep to them.
part of notebook

// A crossing that has been made, in either direction.
pub data Passage { from: World, opening: Opening }
pub Passage is Json

fn Passage.is_way_out(self, world: World, opening: Opening) -> Bool {
  @opening == opening and (@from == world or @from == world.through(opening))
}

// Whether this crossing has been walked.
fn maps(passages: [Passage], world: World, opening: Opening) -> Bool {
  passages.any(it => it.is_way_out(world, opening))
}

// Whether each crossing of a route from home has been walked.
fn is_on_map(passages: [Passage], route: [Opening]) -> Bool {
  claim result == keeps_to(passages, :home, route)

  var world = World.home, is_mapped = true
  for at, opening in route {
    invariant world == end_of(:home, route[..at]),
      is_mapped == keeps_to(passages, :home, route[..at])

    is_mapped = is_mapped and maps(passages, world, opening)
    world = world.through(opening)
  }

  is_mapped
}

spec fn keeps_to(passages: [Passage], start: World, route: [Opening]) -> Bool {
  last = route.last() else return true
  before = route[..route.size - 1]
  keeps_to(passages, start, before)
    and any it in passages { it.is_way_out(end_of(start, before), last) }
}

spec fn leads_by_map(passages: [Passage], start: World, way: [Opening], goal: World) -> Bool {
  keeps_to(passages, start, way) and end_of(start, way) == goal
}

proof fn a_new_passage_spoils_no_route(passages: [Passage], new: Passage, route: [Opening]) {
  claim if keeps_to(passages, :home, route) { keeps_to(passages + [new], :home, route) }

  if route.size > 0 {
    a_new_passage_spoils_no_route(passages, new, route[..route.size - 1])
  }
}
