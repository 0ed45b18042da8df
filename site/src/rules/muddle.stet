// Where the keepsakes are, and how many crossings it has taken to tidy them so far.
import json { Json }
import random
import ./keepsakes { Keepsake, keepsake_count }
import ./laws
import ./worlds { Opening, World }

// What's on each world's pedestal. An empty one is left out.
type Pedestals = Map<World, Keepsake>

pub type Muddle {
  pedestals: Pedestals,
  pub readonly held: Keepsake?,
  // The crossings from the first taking to the last return. It's none until that taking.
  pub readonly count: Size?,
  pub readonly perfect_count: Size,
}
  // No keepsake is in two places, and there are sixteen in all, so none is missing.
  // allow(slow-guard): there are at most sixteen pedestals.
  claim every world, lying in @pedestals {
    @held != lying and every other, it in @pedestals { it != lying or other == world }
  }
  claim @pedestals.size == if @held is none { keepsake_count } else { keepsake_count - 1 }

pub Muddle is Json

pub proof fn each_keepsake_is_in_one_place(muddle: Muddle, keepsake: Keepsake) {
  claim (muddle.held == keepsake) != any world: World { muddle.lying_in(world) == keepsake }
  claim every one: World {
    every other: World {
      if muddle.lying_in(one) == keepsake and muddle.lying_in(other) == keepsake { one == other }
    }
  }

  spec all = muddle.pedestals.values() + if muddle.held is some(it) { [it] } else { [] }
  prove all.all_distinct(it => it)
  pigeonhole(all, it => it, Keepsake.all)
  prove all.has(keepsake)
}

proof fn empty_hands_leave_no_pedestal_bare(muddle: Muddle) {
  claim if muddle.held is none {
    every world: World { muddle.lying_in(world) is not none }
  }

  pigeonhole(muddle.pedestals.keys(), world => world, World.all)
}

// A chain lists every keepsake once.
pub spec fn is_chain(chain: [Keepsake]) -> Bool {
  chain.size == keepsake_count
    and chain.all_distinct(it => it)
    and every keepsake: Keepsake { chain.has(keepsake) }
}

pub fn Muddle.first() -> Muddle {
  claim result.is_fresh()

  Muddle(Keepsake.all)
}

// Each keepsake lies in the garden of the one before it in the chain, and the first in the last's.
pub fn Muddle.new(chain: [Keepsake]) -> Muddle {
  proved require is_chain(chain)
  claim every at, it in chain {
    result.lying_in(it.garden) == chain[(at + 1) % keepsake_count]
  }

  claim result.is_fresh()

  var pedestals = Pedestals()
  for at, it in chain {
    invariant pedestals.size == at
    invariant every world, _ in pedestals {
      any done in 0..at { chain[done].garden == world }
    }

    invariant every done in 0..at {
      pedestals.get(chain[done].garden) == chain[(done + 1) % keepsake_count]
    }

    pedestals[it.garden] = chain[(at + 1) % keepsake_count]
  }

  Muddle { pedestals, held: none, count: none, perfect_count: errands_length(pedestals) }
}

pub fn Muddle.drawn(seed: u64) -> Muddle {
  claim result.is_fresh()

  var chain: List<Keepsake> = Keepsake.all, rng = random.new(seed)
  rng.shuffle(edit chain)
  Muddle(chain)
}

pub fn Muddle.lying_in(self, world: World) -> Keepsake? { @pedestals.get(world) }

// Whether a garden has its own keepsake back.
pub fn Muddle.is_tidy(self, world: World) -> Bool { @lying_in(world)?.garden == world }

pub fn Muddle.returned_count(self) -> Int { World.all.count(world => @is_tidy(world)) }

pub fn Muddle.is_finished(self) -> Bool {
  claim result == every world: World { @is_tidy(world) }

  @returned_count() == keepsake_count
}

// The sum of each keepsake's fewest crossings to its garden, from where it is now.
pub fn Muddle.crossings_needed(self, here: World) -> Int {
  errands_length(@pedestals) + if @held is some(it) { here.distance_to(it.garden) } else { 0 }
}

fn errands_length(pedestals: Pedestals) -> Int {
  pedestals.entry_list().sum(it => it.key.distance_to(it.value.garden))
}

// Whether nothing has been taken yet.
pub fn Muddle.is_fresh(self) -> Bool {
  @held is none
    and @count is none
    and @perfect_count == errands_length(@pedestals)
    and not World.all.any(world => @is_tidy(world))
}

// Whether the count is possible: the crossings made and those still needed are at least perfect.
pub fn Muddle.adds_up(self, here: World) -> Bool {
  count = @count else return @is_fresh()
  @perfect_count - count <= @crossings_needed(here)
}

pub proof fn nothing_is_needed_at_the_end(muddle: Muddle, here: World) {
  claim if muddle.is_finished() { muddle.held is none and muddle.crossings_needed(here) == 0 }

  if muddle.is_finished() {
    prove if muddle.held is some(it) { not muddle.is_tidy(it.garden) }
    prove every it in muddle.pedestals.entry_list() { muddle.is_tidy(it.key) }
  }
}

// Exchanges what's held with what lies here, unless that has been returned.
pub fn Muddle.after_swap(self, here: World) -> Muddle {
  claim if @is_tidy(here) {
    identical(result, self)
  } else {
    result.held == @lying_in(here)
      and result.lying_in(here) == @held
      and result.count == (@count else 0)
  }

  claim every world: World { world == here or result.lying_in(world) == @lying_in(world) }
  claim result.perfect_count == @perfect_count
  claim result.crossings_needed(here) == @crossings_needed(here)
  claim if @adds_up(here) { result.adds_up(here) }

  if @is_tidy(here) { return self }
  var pedestals = copy @pedestals
  taken = pedestals.swap_remove(here)
  if @held is some(left) { pedestals[here] = left }
  Muddle { ..self, pedestals, held: taken, count: @count else 0 }
}

// What's held comes along, so a crossing changes nothing but the count.
pub fn Muddle.after_crossing(self) -> Muddle {
  claim identical(self, Muddle { ..result, count: @count })
  claim if @count is some(count) and not @is_finished() {
    result.count == count + 1
  } else {
    result.count == @count
  }

  if @count is some(count) and not @is_finished() {
    Muddle { ..copy self, count: count + 1 }
  } else {
    self
  }
}

pub proof fn a_crossing_adds_up(muddle: Muddle, from: World, opening: Opening) {
  claim if muddle.adds_up(from) and muddle.after_crossing() returns next {
    next.adds_up(from.through(opening))
  }

  nothing_is_needed_at_the_end(muddle, from)
  if muddle.held is some(it) { laws.a_crossing_gains_one_at_most(from, opening, it.garden) }
}

// Where to swap next: the garden of what's held, or else the nearest that has a stray keepsake.
pub fn Muddle.next_stop(self, here: World) -> World? {
  claim (result is none) == @is_finished()
  claim if result is some(stop) {
    not @is_tidy(stop)
      and if @held is some(keepsake) {
        stop == keepsake.garden
      } else {
        @lying_in(stop) is not none and every other: World {
          @is_tidy(other) or here.distance_to(stop) <= here.distance_to(other)
        }
      }
  }

  if @held is some(keepsake) {
    prove not @is_tidy(keepsake.garden)
    return keepsake.garden
  }

  proof empty_hands_leave_no_pedestal_bare(self)
  World.all.filter(world => not @is_tidy(world)).min_by(world => here.distance_to(world))
}
