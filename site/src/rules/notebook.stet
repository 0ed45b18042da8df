// What the wanderer has done so far, and the routes that worked.
import json { Json }
import ./laws
import ./muddle { Muddle }
import ./worlds { Opening, World, end_of }

pub const world_count = 16

// A crossing that has been made, in either direction.
pub data Passage { from: World, opening: Opening }
pub Passage is Json

fn Passage.is_way_out(self, world: World, opening: Opening) -> Bool {
  @opening == opening and (@from == world or @from == world.through(opening))
}

// `route` is the trail that found the world, which shows that the map joins it to home. A later
// passage may give a shorter one, so what the wanderer reads is a Card.
pub type Entry { pub readonly world: World, route: List<Opening> }
pub Entry is Json

pub data Card { world: World, route: List<Opening> }

pub type Notebook {
  // The crossings since the wanderer last left home, less any that were stepped straight back.
  pub readonly trail: List<Opening>,
  // The worlds that have been visited, in the order that they were found.
  pub readonly entries: List<Entry>,
  pub readonly passages: List<Passage>,
  pub readonly crossing_count: Size,
  // How many crossings it took to visit every world and come home, once that's done.
  pub readonly finished_in: Size?,
  // A notebook that was saved before there were keepsakes opens with the first muddle.
  pub readonly muddle: Muddle = Muddle.first(),
  // The fewest crossings over perfect of any finished muddle.
  pub readonly best: Size? = none,
}
  // Every route that's written down leads from home to its world.
  claim every entry in @entries { World.home.follow(entry.route) == entry.world }
  // No world is counted twice.
  // allow(slow-guard): a list of more than sixteen is refused by its seventeenth entry.
  claim every later in 0..@entries.size {
    every earlier in 0..later { @entries[earlier].world != @entries[later].world }
  }
  // Home comes first, and the world that the wanderer is in has an entry too.
  claim @entries.size > 0 and @entries[0].world == :home and @entries[0].route.is_empty()
  claim lists(@entries, World.home.follow(@trail))
  // The map joins only worlds that were visited, and has no passage twice.
  // allow(slow-guard): there are at most sixteen entries by now.
  claim every it in @passages {
    lists(@entries, it.from) and lists(@entries, it.from.through(it.opening))
  }
  // allow(slow-guard): a list of more than 48 is refused by its 49th passage.
  claim every later in 0..@passages.size {
    every earlier in 0..later {
      not @passages[earlier].is_way_out(@passages[later].from, @passages[later].opening)
    }
  }
  // The trail and the routes use only passages that were walked.
  claim is_on_map(@passages, @trail)
  // allow(slow-guard): it takes one pass over each route, and the map is small.
  claim every entry in @entries { is_on_map(@passages, entry.route) }
  // It took a crossing to find each world, to walk each passage and to lay each step of the trail.
  claim @entries.size - 1 <= @passages.size <= @crossing_count and @trail.size <= @crossing_count
  claim (@crossing_count % 2 == 1) == World.home.follow(@trail).is_odd()
  // A finished round visited every world, and took at least as many crossings as there are worlds.
  claim if @finished_in is some(count) {
    @entries.size == world_count and world_count <= count <= @crossing_count and count % 2 == 0
  } else {
    @entries.size < world_count or World.home.follow(@trail) != :home
  }
  claim @muddle.adds_up(World.home.follow(@trail))

pub Notebook is Json

pub proof fn no_muddle_ends_under_its_perfect_count(book: Notebook) {
  claim if book.muddle.is_finished() {
    book.muddle.count is some(count) and count >= book.muddle.perfect_count
  }

  muddle.nothing_is_needed_at_the_end(book.muddle, book.here())
}

fn lists(entries: [Entry], world: World) -> Bool { entries.any(it => it.world == world) }

fn maps(passages: [Passage], world: World, opening: Opening) -> Bool {
  passages.any(it => it.is_way_out(world, opening))
}

fn is_on_map(passages: [Passage], route: [Opening]) -> Bool {
  claim result == keeps_to(passages, :home, route)

  var world = World.home, is_mapped = true
  for at, opening in route {
    invariant world == end_of(:home, route[..at]),
      is_mapped == keeps_to(passages, :home, route[..at])

    is_mapped = is_mapped and maps(passages, world, opening)
    world = world.through(opening)
  }

  is_mapped
}

spec fn keeps_to(passages: [Passage], start: World, route: [Opening]) -> Bool {
  last = route.last() else return true
  before = route[..route.size - 1]
  keeps_to(passages, start, before)
    and any it in passages { it.is_way_out(end_of(start, before), last) }
}

proof fn a_new_passage_spoils_no_route(passages: [Passage], new: Passage, route: [Opening]) {
  claim if keeps_to(passages, :home, route) { keeps_to(passages + [new], :home, route) }

  if route.size > 0 {
    a_new_passage_spoils_no_route(passages, new, route[..route.size - 1])
  }
}

pub fn Notebook.new() -> Notebook {
  entries: List<Entry> = [Entry { world: :home, route: [] }]
  Notebook { trail: [], entries, passages: [], crossing_count: 0, finished_in: none }
}

pub fn Notebook.here(self) -> World { World.home.follow(@trail) }

pub fn Notebook.has_visited(self, world: World) -> Bool { lists(@entries, world) }

pub fn Notebook.is_full(self) -> Bool {
  claim result == every world: World { @has_visited(world) }

  proof sixteen_entries_are_every_world(@entries)
  @entries.size == world_count
}

spec fn are_distinct(entries: [Entry]) -> Bool {
  every later in 0..entries.size {
    every earlier in 0..later { entries[earlier].world != entries[later].world }
  }
}

proof fn sixteen_entries_are_every_world(entries: [Entry]) {
  require are_distinct(entries)
  claim entries.size <= world_count
  claim (entries.size == world_count) == every world: World { lists(entries, world) }

  pigeonhole(entries, it => it.world, World.all)
  if every world: World { lists(entries, world) } {
    pigeonhole(World.all, world => world, entries.map(it => it.world))
  }
}

pub fn Notebook.cross(edit self, opening: Opening) {
  claim @here() == (old @here()).through(opening)
  claim every world: World {
    @has_visited(world) == (world == @here() or old @has_visited(world))
  }

  claim keeps_worlds(old @entries, @entries)
  claim every world: World {
    every way: Opening {
      maps(@passages, world, way)
        == (maps(old @passages, world, way)
          or (way == opening and (world == @here() or world == old @here())))
    }
  }

  claim @crossing_count == old @crossing_count + 1
  claim identical(@muddle, (old @muddle).after_crossing()) and @best == old @best
  claim if old @finished_in is none and @here() == :home and @is_full() {
    @finished_in == @crossing_count
  } else {
    @finished_in == old @finished_in
  }

  from = @here()
  to = from.through(opening)
  @crossing_count += 1
  proof muddle.a_crossing_adds_up(@muddle, from, opening)
  @muddle = @muddle.after_crossing()
  if not maps(@passages, from, opening) {
    spec (before, passage) = (@passages, Passage { from, opening })
    @passages.push(Passage { from, opening })

    // The trail and the routes were on the old map, so they're on this one.
    proof a_new_passage_spoils_no_route(before, passage, @trail)
    prove every entry in @entries { keeps_to(@passages, :home, entry.route) } by {
      a_new_passage_spoils_no_route(before, passage, entry.route)
    }
  }

  @trail = extended(@trail, opening)
  prove keeps_to(@passages, :home, @trail)

  if not lists(@entries, to) { @entries.push(Entry { world: to, route: @trail }) }

  proof sixteen_entries_are_every_world(@entries)
  if @finished_in is none and to == :home and @entries.size == world_count {
    @finished_in = @crossing_count
  }
}

fn extended(trail: [Opening], opening: Opening) -> List<Opening> {
  claim end_of(:home, result) == end_of(:home, trail).through(opening)

  if World.home.follow(trail).through(opening) == :home { return [] }
  if trail.last() == opening { trail[..trail.size - 1] } else { trail + [opening] }
}

// No world loses its place in the list.
spec fn keeps_worlds(before: [Entry], after: [Entry]) -> Bool {
  before.size <= after.size and every at, it in before { after[at].world == it.world }
}

// Returns false if this garden's keepsake is already back, so that there's nothing to swap.
pub fn Notebook.swap(edit self) -> Bool {
  claim result == not (old @muddle).is_tidy(@here())
  claim identical(self, Notebook { ..old self, muddle: @muddle, best: @best })
  claim identical(@muddle, (old @muddle).after_swap(@here()))
  claim if result and @muddle.is_finished() {
    @muddle.count is some(count)
      and @best == min(count - @muddle.perfect_count, old @best else count)
  } else {
    @best == old @best
  }

  if @muddle.is_tidy(@here()) { return false }
  @muddle = @muddle.after_swap(@here())
  if @muddle.is_finished() and @muddle.count is some(count) {
    // So `over` is never negative.
    proof no_muddle_ends_under_its_perfect_count(self)
    over = count - @muddle.perfect_count
    @best = min(over, @best else over)
  }

  true
}

// `before` is this notebook just before its latest crossing, with no swap since. Whatever that
// crossing found is forgotten, or a round could take fewer crossings than there are worlds.
pub fn Notebook.take_back(edit self, before: Notebook) {
  require before.crossing_count == @crossing_count - 1
  require before.muddle.after_crossing() == @muddle and before.best == @best
  claim identical(self, before)

  spec was_counted = before.muddle.count is not none and not before.muddle.is_finished()
  claim if was_counted and old @muddle.count is some(count) {
    @muddle.count == count - 1
  } else {
    @muddle.count == old @muddle.count
  }

  // It never adds to a count, moves a keepsake, or changes the best or a finished muddle's score.
  claim @crossing_count <= old @crossing_count
  claim if @muddle.count is some(now) { old @muddle.count is some(was) and now <= was }
  claim @muddle.held == old @muddle.held and @muddle.perfect_count == old @muddle.perfect_count
  claim every world: World { @muddle.lying_in(world) == (old @muddle).lying_in(world) }
  claim @best == old @best
  claim if (old @muddle).is_finished() { @muddle.count == old @muddle.count }

  self = copy before
}

pub fn Notebook.muddle_again(edit self, seed: u64) {
  claim identical(self, Notebook { ..old self, muddle: Muddle.drawn(seed) })

  @muddle = Muddle.drawn(seed)
}

pub fn Notebook.start_again(edit self) {
  claim identical(self, Notebook { ..Notebook(), best: old @best })

  self = Notebook { ..Notebook(), best: @best }
}

pub fn Notebook.way_back(self) -> List<Opening> {
  claim end_of(@here(), result) == :home

  proof laws.reversing_leads_back(:home, @trail)
  @trail.reversed()
}

spec fn leads_by_map(passages: [Passage], start: World, way: [Opening], goal: World) -> Bool {
  keeps_to(passages, start, way) and end_of(start, way) == goal
}

// The shortest way to a world in the notebook, by passages that have been walked.
pub fn Notebook.way_to(self, goal: World) -> List<Opening>? {
  claim (result is none) == not @has_visited(goal)
  claim if result is some(way) { leads_by_map(@passages, @here(), way, goal) }

  // Every crossing counts toward the score, so Go mustn't waste any.
  claim every other: List<Opening> {
    if leads_by_map(@passages, @here(), other, goal) {
      result is some(way) and way.size <= other.size
    }
  }

  entry = try @entries.first_where(it => it.world == goal)
  ways = shortest_ways(@passages, @here())

  // The trail joins this world to home, and the goal's route joins home to the goal.
  proof no_route_beats_settled_ways(ways, @passages, :home, @trail)
  proof no_route_beats_settled_ways(ways, @passages, :home, entry.route)
  prove every other: List<Opening> {
    if leads_by_map(@passages, @here(), other, goal) {
      ways.get(goal) is some(way) and way.size <= other.size
    }
  } by {
    no_route_beats_settled_ways(ways, @passages, @here(), other)
  }

  ways.get(goal)
}

// The visited worlds in the order that they were found, each with a shortest route from home.
pub fn Notebook.cards(self) -> List<Card> {
  claim result.size == @entries.size
  claim every at, card in result {
    card.world == @entries[at].world and leads_by_map(@passages, :home, card.route, card.world)
  }

  // No walked way from home to a world is shorter than the route on its card.
  claim every card in result {
    every other: List<Opening> {
      if leads_by_map(@passages, :home, other, card.world) { card.route.size <= other.size }
    }
  }

  // Where several tie, Go from home still makes just the crossings on the card.
  claim if @here() == :home {
    every card in result { @way_to(card.world) == card.route }
  }

  ways = shortest_ways(@passages, :home)

  // Every card's world has a way, since its entry's route is on the map.
  prove every entry in @entries { ways.has(entry.world) } by {
    no_route_beats_settled_ways(ways, @passages, :home, entry.route)
  }

  prove every other: List<Opening> {
    if keeps_to(@passages, :home, other) {
      ways.get(end_of(:home, other)) is some(way) and way.size <= other.size
    }
  } by {
    no_route_beats_settled_ways(ways, @passages, :home, other)
  }

  @entries.map(entry => Card { world: entry.world, route: ways[entry.world] })
}

// The best way that's known to each world, from one start.
type Ways = Map<World, List<Opening>>

// This ends, since each shortcut either adds a world or shortens a way.
fn shortest_ways(passages: [Passage], start: World) -> Ways {
  claim are_ways_from(result, passages, start) and is_settled(result, passages)

  var ways = Ways()
  ways[start] = []
  while shortcut(ways, passages) is some((near, opening)) {
    invariant are_ways_from(ways, passages, start)

    ways[near.through(opening)] = ways[near] + [opening]
  }

  ways
}

fn shortcut(ways: Ways, passages: [Passage]) -> (World, Opening)? {
  for Passage { from, opening } in passages {
    for near in [from, from.through(opening)] {
      if is_shortcut(ways, near, opening) { return (near, opening) }
    }
  }

  none
}

// Whether this crossing reaches a world that has no way yet, or reaches it sooner.
fn is_shortcut(ways: Ways, near: World, opening: Opening) -> Bool {
  way = ways.get(near) else return false
  known = ways.get(near.through(opening)) else return true
  way.size + 1 < known.size
}

spec fn are_ways_from(ways: Ways, passages: [Passage], start: World) -> Bool {
  ways.get(start) is some(stay)
    and stay.is_empty()
    and every world, way in ways { leads_by_map(passages, start, way, world) }
}

spec fn is_settled(ways: Ways, passages: [Passage]) -> Bool {
  every it in passages {
    not is_shortcut(ways, it.from, it.opening)
      and not is_shortcut(ways, it.from.through(it.opening), it.opening)
  }
}

// Once no shortcut is left, a route on the map has a way to both of its ends or to neither, and the
// way to its far end is no longer than going along it.
proof fn no_route_beats_settled_ways(
  ways: Ways,
  passages: [Passage],
  start: World,
  route: [Opening],
) {
  require is_settled(ways, passages)
  claim if keeps_to(passages, start, route) {
    ways.has(start) == ways.has(end_of(start, route))
      and if ways.get(start) is some(near) and ways.get(end_of(start, route)) is some(far) {
        far.size <= near.size + route.size
      }
  }

  if route.size > 0 {
    no_route_beats_settled_ways(ways, passages, start, route[..route.size - 1])
  }
}

// A way to the nearest world that hasn't been visited.
pub fn Notebook.way_onward(self) -> List<Opening>? {
  claim (result is none) == @is_full()
  claim if result is some(way) { not @has_visited(end_of(@here(), way)) }

  unvisited = World.all.filter(world => not @has_visited(world))
  nearest = try unvisited.min_by(world => @here().route_to(world).size)
  @here().route_to(nearest)
}

pub type Hint = go(way: List<Opening>) | swap

pub fn Notebook.hint(self) -> Hint? {
  spec is_exploring = @muddle.held is none and not @is_full()
  claim if is_exploring {
    result is some(:go(way)) and @way_onward() == way
  } else if @muddle.next_stop(@here()) is some(stop) {
    if stop == @here() {
      result == Hint.swap
    } else {
      result is some(:go(way))
        and end_of(@here(), way) == stop
        and way.size == @here().distance_to(stop)
    }
  } else {
    result is none
  }

  // A hint never asks for a swap that would be refused.
  claim if result == Hint.swap { not @muddle.is_tidy(@here()) }

  if @muddle.held is none and @way_onward() is some(way) { return :go(way) }
  stop = try @muddle.next_stop(@here())
  if stop == @here() { :swap } else { :go(@here().route_to(stop)) }
}
