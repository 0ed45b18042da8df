// What the wanderer has done so far, and the routes that worked.
import json { Json }
import ./laws
import ./worlds { Opening, World, end_of }

pub const world_count = 16

// A crossing that has been made, in either direction.
pub data Passage { from: World, opening: Opening }
pub Passage is Json

pub data Entry { world: World, route: List<Opening> }
pub Entry is Json

pub type Notebook {
  // The crossings since the wanderer last left home, less any that were stepped straight back.
  pub readonly trail: List<Opening>,
  // The worlds that have been visited, in the order that they were found.
  pub readonly entries: List<Entry>,
  pub readonly passages: List<Passage>,
  pub readonly crossing_count: Size,
  // How many crossings it took to visit every world and come home, once that's done.
  pub readonly finished_in: Size?,
}
  // Every route that's written down leads from home to its world.
  claim every entry in @entries { World.home.follow(entry.route) == entry.world }
  // No world is counted twice.
  // allow(slow-guard): a list of more than sixteen is refused by its seventeenth entry.
  claim every later in 0..@entries.size {
    every earlier in 0..later { @entries[earlier].world != @entries[later].world }
  }

pub Notebook is Json

pub fn Notebook.new() -> Notebook {
  entries: List<Entry> = [Entry { world: :home, route: [] }]
  Notebook { trail: [], entries, passages: [], crossing_count: 0, finished_in: none }
}

pub fn Notebook.here(self) -> World { World.home.follow(@trail) }

pub fn Notebook.has_visited(self, world: World) -> Bool { @entries.any(it => it.world == world) }

pub fn Notebook.is_full(self) -> Bool { World.all.all(world => @has_visited(world)) }

fn Notebook.route_to(self, world: World) -> List<Opening>? {
  claim (result is none) == not @has_visited(world)
  claim if result is some(route) { end_of(:home, route) == world }

  @entries.first_where(it => it.world == world)?.route
}

pub fn Notebook.cross(edit self, opening: Opening) {
  claim @here() == (old @here()).through(opening)
  claim every world: World {
    @has_visited(world) == (world == @here() or old @has_visited(world))
  }

  claim @crossing_count == old @crossing_count + 1
  claim if old @finished_in is none {
    (@finished_in is not none) == (@here() == :home and @is_full())
  } else {
    @finished_in == old @finished_in
  }

  from = @here()
  to = from.through(opening)
  @crossing_count += 1
  @trail = extended(@trail, opening)

  // A crossing teaches a route to the world ahead, and perhaps a shorter one to the world behind.
  @offer(Entry { world: to, route: @trail })
  if @route_to(from) is some(route) { @offer(Entry { world: to, route: route + [opening] }) }
  if @has_visited(from) and @route_to(to) is some(route) {
    @offer(Entry { world: from, route: route + [opening] })
  }

  if not @passages.any(it => it.opening == opening and (it.from == from or it.from == to)) {
    @passages.push(Passage { from, opening })
  }

  if @finished_in is none and to == :home and @is_full() { @finished_in = @crossing_count }
}

fn extended(trail: [Opening], opening: Opening) -> List<Opening> {
  claim end_of(:home, result) == end_of(:home, trail).through(opening)

  if World.home.follow(trail).through(opening) == :home { return [] }
  if trail.last() == opening { trail[..trail.size - 1] } else { trail + [opening] }
}

// Writes a route down, unless the notebook has one as short.
fn Notebook.offer(edit self, take entry: Entry) {
  proved require end_of(:home, entry.route) == entry.world
  claim every world: World {
    @has_visited(world) == (world == entry.world or old @has_visited(world))
  }

  claim identical(self, Notebook { ..old self, entries: @entries })

  if @entries.find_where(it => it.world == entry.world) is some(at) {
    if entry.route.size < @entries[at].route.size { @entries[at] = entry }
  } else {
    @entries.push(entry)
  }
}

pub fn Notebook.way_back(self) -> List<Opening> {
  claim end_of(@here(), result) == :home

  proof laws.reversing_leads_back(:home, @trail)
  @trail.reversed()
}

// A way to a world in the notebook: back along this world's route as far as the fork, and then out
// along that one's.
pub fn Notebook.way_to(self, goal: World) -> List<Opening>? {
  claim (result is none) == not (@has_visited(@here()) and @has_visited(goal))
  claim if result is some(way) { end_of(@here(), way) == goal }

  back = try @route_to(@here())
  out = try @route_to(goal)
  var fork = 0
  while fork < back.size and fork < out.size and back[fork] == out[fork] { fork += 1 }

  proof laws.routes_join(:home, back[..fork], back[fork..])
  proof laws.routes_join(:home, out[..fork], out[fork..])
  proof laws.reversing_leads_back(end_of(:home, back[..fork]), back[fork..])
  proof laws.routes_join(@here(), back[fork..].reversed(), out[fork..])
  back[fork..].reversed() + out[fork..]
}

// A way to the nearest world that hasn't been visited.
pub fn Notebook.hint(self) -> List<Opening>? {
  claim (result is none) == @is_full()
  claim if result is some(way) { not @has_visited(end_of(@here(), way)) }

  unvisited = World.all.filter(world => not @has_visited(world))
  nearest = try unvisited.min_by(world => @here().route_to(world).size)
  @here().route_to(nearest)
}
