// Why the world that's seen is the world that's reached. None of this runs.
//
// Looking measures one long line, and walking measures many short ones. These laws say that the two
// agree if they find the same passes. That they do find them is a matter of floats, and is tested.
import ./hoops
import ./planes { Pass, Sides, crossed_by, divider, sides_after }
import ./space { Vec }
import ./worlds { Opening, World, end_of }

// What's crossed and what's passed by a walker who stops at each of these places in turn.
spec fn crossed_stepping(from: Vec, stops: [Vec]) -> [Opening] {
  last = stops.last() else return []
  before = stops[..stops.size - 1]
  crossed_stepping(from, before) + hoops.crossings(before.last() else from, last)
}

spec fn passed_stepping(from: Vec, stops: [Vec]) -> [Pass] {
  last = stops.last() else return []
  before = stops[..stops.size - 1]
  passed_stepping(from, before) + hoops.passes(before.last() else from, last)
}

pub proof fn steps_cross_what_was_seen(eye: Vec, stops: [Vec], far: Vec) {
  require passed_stepping(eye, stops) == hoops.passes(eye, far)
  claim crossed_stepping(eye, stops) == hoops.crossings(eye, far)

  steps_add_up(eye, stops)
}

// Wherever the steps fall, even exactly in a plane, none is missed or counted twice.
pub proof fn steps_add_up(from: Vec, stops: [Vec]) {
  spec passed = passed_stepping(from, stops)
  claim sides_after(hoops.sides_of(from), passed) == hoops.sides_of(stops.last() else from)
  claim crossed_stepping(from, stops) == crossed_by(hoops.sides_of(from), passed)

  if stops.last() is some(last) {
    before = stops[..stops.size - 1]
    steps_add_up(from, before)
    passes_join(
      hoops.sides_of(from),
      passed_stepping(from, before),
      hoops.passes(before.last() else from, last),
    )
  }
}

pub proof fn walking_backward_reverses_the_crossings(from: Vec, to: Vec) {
  require hoops.passes(to, from) == hoops.passes(from, to).reversed()
  claim hoops.crossings(to, from) == hoops.crossings(from, to).reversed()

  passes_reverse(hoops.sides_of(from), hoops.passes(from, to))
}

// A line through the place where two planes meet passes them in whichever order it rounds to. That
// place is on the cut hoop's short axis, so if it's inside that rim then it's inside the other.
pub proof fn a_tie_leads_to_one_world(
  world: World,
  start: Sides,
  before: [Pass],
  cut: Pass,
  cutting: Pass,
  after: [Pass],
) {
  require cutting.hoop == divider(cut.hoop)
  require if cut.is_inside_rim { cutting.is_inside_rim }
  claim end_of(world, crossed_by(start, before + [cut, cutting] + after))
    == end_of(world, crossed_by(start, before + [cutting, cut] + after))

  spec (sides, reached) = (sides_after(start, before), end_of(world, crossed_by(start, before)))
  either_order(reached, sides, cut, cutting)
  worlds_join(world, start, before, [cut, cutting])
  worlds_join(world, start, before, [cutting, cut])
  worlds_join(world, start, before + [cut, cutting], after)
  worlds_join(world, start, before + [cutting, cut], after)
}

proof fn either_order(world: World, start: Sides, cut: Pass, cutting: Pass) {
  require cutting.hoop == divider(cut.hoop)
  require if cut.is_inside_rim { cutting.is_inside_rim }
  claim end_of(world, crossed_by(start, [cut, cutting]))
    == end_of(world, crossed_by(start, [cutting, cut]))
  claim sides_after(start, [cut, cutting]) == sides_after(start, [cutting, cut])
}

proof fn worlds_join(world: World, start: Sides, first: [Pass], second: [Pass]) {
  spec middle = sides_after(start, first)
  claim sides_after(start, first + second) == sides_after(middle, second)
  claim end_of(world, crossed_by(start, first + second))
    == end_of(end_of(world, crossed_by(start, first)), crossed_by(middle, second))
}

proof fn passes_join(start: Sides, first: [Pass], second: [Pass]) {
  spec middle = sides_after(start, first)
  claim sides_after(start, first + second) == sides_after(middle, second)
  claim crossed_by(start, first + second) == crossed_by(start, first) + crossed_by(middle, second)

  if second.size > 0 { passes_join(start, first, second[..second.size - 1]) }
}

proof fn passes_reverse(start: Sides, passes: [Pass]) {
  claim crossed_by(sides_after(start, passes), passes.reversed())
    == crossed_by(start, passes).reversed()

  if passes.last() is some(last) {
    before = passes[..passes.size - 1]
    passes_reverse(start, before)
    prove passes.reversed() == [last] + before.reversed()
    passes_join(sides_after(start, passes), [last], before.reversed())
  }
}
