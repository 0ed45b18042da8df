// What the wanderer has done so far. This file has what's saved and the round, and each of its
// parts in notebook/ has one other job.
import json { Json }
import ./laws
import ./muddle { Muddle }
import ./worlds { Opening, World, end_of }

part notebook/passages, notebook/search, notebook/directions, notebook/swaps, notebook/hints

pub const world_count = 16

// `route` is the trail that found the world, which shows that the map joins it to home. A later
// passage may give a shorter one, so what the wanderer reads is a Card's `shortest_way`.
pub type Entry { pub readonly world: World, route: List<Opening> }
pub Entry is Json

pub type Notebook {
  // The crossings since the wanderer last left home, less any that were stepped straight back.
  pub readonly trail: List<Opening>,
  // The worlds that have been visited, in the order that they were found.
  pub readonly entries: List<Entry>,
  pub readonly passages: List<Passage>,
  pub readonly crossing_count: Size,
  // How many crossings it took to visit every world and come home, once that's done.
  pub readonly finished_in: Size?,
  // A notebook that was saved before there were keepsakes opens with the first muddle.
  pub readonly muddle: Muddle = Muddle.first(),
  // The fewest crossings over perfect of any finished muddle.
  pub readonly best: Size? = none,
}
  // Every route that's written down leads from home to its world.
  claim every entry in @entries { World.home.follow(entry.route) == entry.world }
  // No world is counted twice.
  // allow(slow-guard): a list of more than sixteen is refused by its seventeenth entry.
  claim every later in 0..@entries.size {
    every earlier in 0..later { @entries[earlier].world != @entries[later].world }
  }
  // Home comes first, and the world that the wanderer is in has an entry too.
  claim @entries.size > 0 and @entries[0].world == :home and @entries[0].route.is_empty()
  claim lists(@entries, World.home.follow(@trail))
  // The map joins only worlds that were visited, and has no passage twice.
  // allow(slow-guard): there are at most sixteen entries by now.
  claim every it in @passages {
    lists(@entries, it.from) and lists(@entries, it.from.through(it.opening))
  }
  // allow(slow-guard): a list of more than 48 is refused by its 49th passage.
  claim every later in 0..@passages.size {
    every earlier in 0..later {
      not @passages[earlier].is_way_out(@passages[later].from, @passages[later].opening)
    }
  }
  // The trail and the routes use only passages that were walked.
  claim is_on_map(@passages, @trail)
  // allow(slow-guard): it takes one pass over each route, and the map is small.
  claim every entry in @entries { is_on_map(@passages, entry.route) }
  // It took a crossing to find each world, to walk each passage and to lay each step of the trail.
  claim @entries.size - 1 <= @passages.size <= @crossing_count and @trail.size <= @crossing_count
  claim (@crossing_count % 2 == 1) == World.home.follow(@trail).is_odd()
  // A finished round visited every world, and took at least as many crossings as there are worlds.
  claim if @finished_in is some(count) {
    @entries.size == world_count and world_count <= count <= @crossing_count and count % 2 == 0
  } else {
    @entries.size < world_count or World.home.follow(@trail) != :home
  }
  claim @muddle.adds_up(World.home.follow(@trail))

pub Notebook is Json

fn lists(entries: [Entry], world: World) -> Bool { entries.any(it => it.world == world) }

pub fn Notebook.new() -> Notebook {
  entries: List<Entry> = [Entry { world: :home, route: [] }]
  Notebook { trail: [], entries, passages: [], crossing_count: 0, finished_in: none }
}

pub fn Notebook.here(self) -> World { World.home.follow(@trail) }

pub fn Notebook.has_visited(self, world: World) -> Bool { lists(@entries, world) }

pub fn Notebook.is_full(self) -> Bool {
  claim result == every world: World { @has_visited(world) }

  proof sixteen_entries_are_every_world(@entries)
  @entries.size == world_count
}

spec fn are_distinct(entries: [Entry]) -> Bool {
  every later in 0..entries.size {
    every earlier in 0..later { entries[earlier].world != entries[later].world }
  }
}

proof fn sixteen_entries_are_every_world(entries: [Entry]) {
  require are_distinct(entries)
  claim entries.size <= world_count
  claim (entries.size == world_count) == every world: World { lists(entries, world) }

  pigeonhole(entries, it => it.world, World.all)
  if every world: World { lists(entries, world) } {
    pigeonhole(World.all, world => world, entries.map(it => it.world))
  }
}

pub fn Notebook.cross(edit self, opening: Opening) {
  claim @here() == (old @here()).through(opening)
  claim every world: World {
    @has_visited(world) == (world == @here() or old @has_visited(world))
  }

  claim keeps_worlds(old @entries, @entries)
  claim every world: World {
    every way: Opening {
      maps(@passages, world, way)
        == (maps(old @passages, world, way)
          or (way == opening and (world == @here() or world == old @here())))
    }
  }

  claim @crossing_count == old @crossing_count + 1
  claim identical(@muddle, (old @muddle).after_crossing()) and @best == old @best
  claim if old @finished_in is none and @here() == :home and @is_full() {
    @finished_in == @crossing_count
  } else {
    @finished_in == old @finished_in
  }

  from = @here()
  to = from.through(opening)
  @crossing_count += 1
  proof muddle.a_crossing_adds_up(@muddle, from, opening)
  @muddle = @muddle.after_crossing()
  if not maps(@passages, from, opening) {
    spec (before, passage) = (@passages, Passage { from, opening })
    @passages.push(Passage { from, opening })

    // The trail and the routes were on the old map, so they're on this one.
    proof a_new_passage_spoils_no_route(before, passage, @trail)
    prove every entry in @entries { keeps_to(@passages, :home, entry.route) } by {
      a_new_passage_spoils_no_route(before, passage, entry.route)
    }
  }

  @trail = extended(@trail, opening)
  prove keeps_to(@passages, :home, @trail)

  if not lists(@entries, to) { @entries.push(Entry { world: to, route: @trail }) }

  proof sixteen_entries_are_every_world(@entries)
  if @finished_in is none and to == :home and @entries.size == world_count {
    @finished_in = @crossing_count
  }
}

fn extended(trail: [Opening], opening: Opening) -> List<Opening> {
  claim end_of(:home, result) == end_of(:home, trail).through(opening)

  if World.home.follow(trail).through(opening) == :home { return [] }
  if trail.last() == opening { trail[..trail.size - 1] } else { trail + [opening] }
}

// No world loses its place in the list.
spec fn keeps_worlds(before: [Entry], after: [Entry]) -> Bool {
  before.size <= after.size and every at, it in before { after[at].world == it.world }
}

// `before` is this notebook just before its latest crossing, with no swap since. Whatever that
// crossing found is forgotten, or a round could take fewer crossings than there are worlds.
pub fn Notebook.take_back(edit self, before: Notebook) {
  require before.crossing_count == @crossing_count - 1

  // So it takes at most one crossing off the keepsakes' count, and changes no keepsake or best.
  require before.muddle.after_crossing() == @muddle and before.best == @best
  claim identical(self, before)

  self = copy before
}

pub fn Notebook.start_again(edit self) {
  claim identical(self, Notebook { ..Notebook(), best: old @best })

  self = Notebook { ..Notebook(), best: @best }
}
