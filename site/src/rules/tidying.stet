// A wanderer who follows the keepsakes' hints, which shows that a muddle can always be finished.
// The page calls none of this.
import ./keepsakes { Keepsake, keepsake_count }
import ./muddle { Muddle, is_chain }
import ./worlds { World }

// Whatever has been done so far, the hints finish the muddle.
pub fn tidied(start: Muddle, from: World) -> Muddle {
  claim terminates
  claim result.is_finished()

  var tidying = start, here = from
  while tidying.next_stop(here) is some(stop) {
    // Each swap either returns a keepsake or fills an empty hand.
    decreases (keepsake_count - tidying.returned_count(), if tidying.held is none { 1 } else { 0 })

    spec before = tidying
    tidying = after_errand(tidying, here, stop)
    here = stop
    proof count_differs_at(
      World.all,
      Int(stop),
      world => before.is_tidy(world),
      world => tidying.is_tidy(world),
    )
    prove tidying.returned_count() <= keepsake_count
  }

  tidying
}

// Wherever on its chain a fresh muddle is begun, the hints finish it in its perfect count.
pub fn tidied_afresh(chain: [Keepsake], first: Int) -> Muddle {
  proved require is_chain(chain) and 0 <= first < keepsake_count
  claim result.is_finished()
  claim result.count == Muddle(chain).perfect_count

  var here = chain[first].garden
  var tidying = Muddle(chain).after_swap(here)
  for done in 0..keepsake_count {
    invariant tidying.count is some(count)
      and count + tidying.crossings_needed(here) == Muddle(chain).perfect_count

    // The gardens that have been reached are tidy, the first is empty, and the rest are untouched.
    invariant every at, it in chain {
      tidying.lying_in(it.garden)
        == if steps_after(first, at) <= done {
          some(it)
        } else if at == first {
          none
        } else {
          some(chain[(at + 1) % keepsake_count])
        }
    }

    invariant done == keepsake_count or tidying.held == chain[(first + done + 1) % keepsake_count]

    // The next garden on the chain is just where the hint leads.
    stop = chain[(first + done + 1) % keepsake_count].garden
    prove tidying.next_stop(here) == stop
    tidying = after_errand(tidying, here, stop)
    here = stop
  }

  prove every it: Keepsake { tidying.is_tidy(it.garden) }
  prove every world: World { tidying.is_tidy(world) }
  proof muddle.nothing_is_needed_at_the_end(tidying, here)
  tidying
}

// How far round the chain one place is from another, from 1 to 16.
spec fn steps_after(first: Int, at: Int) -> Int {
  if at > first { at - first } else { at - first + keepsake_count }
}

// Goes to a garden by a shortest route, and swaps there.
fn after_errand(start: Muddle, here: World, stop: World) -> Muddle {
  proved require not start.is_tidy(stop)
  claim result.held == start.lying_in(stop) and result.lying_in(stop) == start.held
  claim every world: World {
    world == stop or result.lying_in(world) == start.lying_in(world)
  }

  claim if start.held?.garden == stop and start.count is some(before) {
    result.count is some(after)
      and after + result.crossings_needed(stop) == before + start.crossings_needed(here)
  }

  var carried = copy start
  for at, _ in here.route_to(stop) {
    invariant carried.held == start.held
      and carried.crossings_needed(stop) == start.crossings_needed(stop)
    invariant every world: World { carried.lying_in(world) == start.lying_in(world) }
    invariant if start.count is some(before) { carried.count == before + at }

    carried = carried.after_crossing()
  }

  carried.after_swap(stop)
}
