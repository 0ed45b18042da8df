// Where the keepsakes are, and how many crossings it has taken to tidy them so far.
import json { Json }
import random
import ./keepsakes { Keepsake, keepsake_count }
import ./worlds { World }

// What's on each world's pedestal. An empty one is left out.
type Pedestals = Map<World, Keepsake>

pub type Muddle {
  pedestals: Pedestals,
  pub readonly held: Keepsake?,
  // The crossings from the first taking to the last return. It's none until that taking.
  pub readonly count: Size?,
  pub readonly perfect_count: Size,
}
  // No keepsake is in two places, and there are sixteen in all, so none is missing.
  // allow(slow-guard): there are at most sixteen pedestals.
  claim every world, lying in @pedestals {
    @held != lying and every other, it in @pedestals { it != lying or other == world }
  }
  claim @pedestals.size == if @held is none { keepsake_count } else { keepsake_count - 1 }

pub Muddle is Json

pub proof fn each_keepsake_is_in_one_place(muddle: Muddle, keepsake: Keepsake) {
  claim (muddle.held == keepsake) != any world: World { muddle.lying_in(world) == keepsake }
  claim every one: World {
    every other: World {
      if muddle.lying_in(one) == keepsake and muddle.lying_in(other) == keepsake { one == other }
    }
  }

  spec all = muddle.pedestals.values() + if muddle.held is some(it) { [it] } else { [] }
  prove all.all_distinct(it => it)
  pigeonhole(all, it => it, Keepsake.all)
  prove all.has(keepsake)
}

proof fn empty_hands_leave_no_pedestal_bare(muddle: Muddle) {
  claim if muddle.held is none {
    every world: World { muddle.lying_in(world) is not none }
  }

  pigeonhole(muddle.pedestals.keys(), world => world, World.all)
}

// A chain lists every keepsake once.
pub spec fn is_chain(chain: [Keepsake]) -> Bool {
  chain.size == keepsake_count
    and chain.all_distinct(it => it)
    and every keepsake: Keepsake { chain.has(keepsake) }
}

pub fn Muddle.first() -> Muddle { Muddle(Keepsake.all) }

// Each keepsake lies in the garden of the one before it in the chain, and the first in the last's.
pub fn Muddle.new(chain: [Keepsake]) -> Muddle {
  proved require is_chain(chain)
  claim every at, it in chain {
    result.lying_in(it.garden) == chain[(at + 1) % keepsake_count]
  }

  claim result.held is none and result.count is none
  claim every here: World { result.perfect_count == result.crossings_needed(here) }

  var pedestals = Pedestals()
  for at, it in chain {
    invariant pedestals.size == at
    invariant every world, _ in pedestals {
      any done in 0..at { chain[done].garden == world }
    }

    invariant every done in 0..at {
      pedestals.get(chain[done].garden) == chain[(done + 1) % keepsake_count]
    }

    pedestals[it.garden] = chain[(at + 1) % keepsake_count]
  }

  Muddle { pedestals, held: none, count: none, perfect_count: errands_length(pedestals) }
}

pub fn Muddle.drawn(seed: u64) -> Muddle {
  var chain: List<Keepsake> = Keepsake.all, rng = random.new(seed)
  rng.shuffle(edit chain)
  Muddle(chain)
}

pub fn Muddle.lying_in(self, world: World) -> Keepsake? { @pedestals.get(world) }

// Whether a garden has its own keepsake back.
pub fn Muddle.is_tidy(self, world: World) -> Bool { @lying_in(world)?.garden == world }

pub fn Muddle.returned_count(self) -> Int { World.all.count(world => @is_tidy(world)) }

pub fn Muddle.is_finished(self) -> Bool {
  claim result == every world: World { @is_tidy(world) }

  @returned_count() == keepsake_count
}

// The sum of each keepsake's fewest crossings to its garden, from where it is now.
pub fn Muddle.crossings_needed(self, here: World) -> Int {
  errands_length(@pedestals) + if @held is some(it) { here.distance_to(it.garden) } else { 0 }
}

fn errands_length(pedestals: Pedestals) -> Int {
  pedestals.entry_list().sum(it => it.key.distance_to(it.value.garden))
}

// Exchanges what's held with what lies here, unless that has been returned.
pub fn Muddle.swap(edit self, here: World) {
  claim if old @is_tidy(here) {
    identical(self, old self)
  } else {
    @held == old @lying_in(here) and @lying_in(here) == old @held and @count == (old @count else 0)
  }

  claim every world: World { world == here or @lying_in(world) == old @lying_in(world) }
  claim @perfect_count == old @perfect_count
  claim @crossings_needed(here) == old @crossings_needed(here)

  if @is_tidy(here) { return }
  taken = @pedestals.swap_remove(here)
  if @held is some(left) { @pedestals[here] = left }
  @held = taken
  @count = @count else 0
}

pub fn Muddle.count_crossing(edit self) {
  claim identical(self, Muddle { ..old self, count: @count })
  claim if old @count is some(count) and not @is_finished() {
    @count == count + 1
  } else {
    @count == old @count
  }

  if @count is some(count) and not @is_finished() { @count = count + 1 }
}

// Where to swap next: the garden of what's held, or else the nearest that has a stray keepsake.
pub fn Muddle.next_stop(self, here: World) -> World? {
  claim (result is none) == @is_finished()
  claim if result is some(stop) {
    not @is_tidy(stop)
      and if @held is some(keepsake) {
        stop == keepsake.garden
      } else {
        @lying_in(stop) is not none and every other: World {
          @is_tidy(other) or here.distance_to(stop) <= here.distance_to(other)
        }
      }
  }

  if @held is some(keepsake) {
    prove not @is_tidy(keepsake.garden)
    return keepsake.garden
  }

  proof empty_hands_leave_no_pedestal_bare(self)
  World.all.filter(world => not @is_tidy(world)).min_by(world => here.distance_to(world))
}
