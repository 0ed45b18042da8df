// What the brief asks of the table in worlds.stet. None of this runs.
import ./worlds { Hoop, Opening, World, end_of, high, low }

pub proof fn an_opening_leads_elsewhere_and_back(world: World, opening: Opening) {
  claim world.through(opening) != world
  claim world.through(opening).through(opening) == world
}

pub proof fn an_overlap_shows_somewhere_else_again(world: World, near: Opening, far: Opening) {
  require near.hoop != far.hoop
  claim world.through(near).through(far) != world
  claim every single: Opening { world.through(near).through(far) != world.through(single) }
}

pub proof fn three_hoops_show_somewhere_else_again(
  world: World,
  a: Opening,
  b: Opening,
  c: Opening,
) {
  require a.hoop != b.hoop and b.hoop != c.hoop and a.hoop != c.hoop

  spec seen = world.through(a).through(b).through(c)
  claim every near: Opening {
    seen != world.through(near) and every far: Opening { seen != world.through(near).through(far) }
  }
}

pub proof fn order_matters(world: World, one: Opening, other: Opening) {
  require one.hoop != other.hoop
  claim world.through(one).through(other) != world.through(other).through(one)
}

// Where one opening cuts another hoop's span in two, a small circle round the cut passes through
// that opening twice and each of the halves once. It goes round no rim, so it has to end in the
// world where it began. Otherwise the cut would show as a seam in midair.
pub proof fn no_seam_where_openings_meet(world: World, cutting: Opening, cut: Hoop) {
  require cutting.hoop != cut
  claim world.through(cutting).through(high(cut)).through(cutting).through(low(cut)) == world
}

pub proof fn a_crossing_gains_one_at_most(world: World, opening: Opening, goal: World) {
  claim world.distance_to(goal) <= world.through(opening).distance_to(goal) + 1
}

// `route_to` always has a route of just that length, so the distance is the fewest crossings.
pub proof fn no_route_beats_the_distance(start: World, route: [Opening]) {
  claim start.distance_to(end_of(start, route)) <= route.size

  if route.size > 0 { no_route_beats_the_distance(start, route[..route.size - 1]) }
}

pub proof fn reversing_leads_back(start: World, route: [Opening]) {
  claim end_of(end_of(start, route), route.reversed()) == start

  if route.last() is some(last) {
    before = route[..route.size - 1]
    reversing_leads_back(start, before)
    prove route.reversed() == [last] + before.reversed()
    routes_join(end_of(start, route), [last], before.reversed())
  }
}

pub proof fn a_detour_undone_changes_nothing(detour: [Opening], way: [Opening]) {
  claim every start: World {
    end_of(start, detour + (detour.reversed() + way)) == end_of(start, way)
  } by {
    // The whole is the detour, then its reverse, which is back at the start, and then the way.
    reversing_leads_back(start, detour)
    routes_join(start, detour, detour.reversed() + way)

    // What follows the detour splits in the same way.
    routes_join(end_of(start, detour), detour.reversed(), way)
  }
}

proof fn routes_join(start: World, first: [Opening], second: [Opening]) {
  claim end_of(start, first + second) == end_of(end_of(start, first), second)

  if second.size > 0 { routes_join(start, first, second[..second.size - 1]) }
}
