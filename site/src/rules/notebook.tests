import ./keepsakes { Keepsake }
import ./worlds { Hoop, high, low }

fn after(route: [Opening]) -> Notebook {
  var notebook = Notebook()
  for opening in route { notebook.cross(opening) }
  notebook
}

fn Notebook.route_to(self, world: World) -> List<Opening>? {
  @cards().first_where(it => it.world == world)?.shortest_way
}

test "stepping straight back shortens the trail, but still counts" {
  notebook = after([low(:gold), high(:ruby), high(:ruby)])
  expect notebook.trail == [low(:gold)]
  expect notebook.entries.map(it => it.world) == [:home, :jungle, :sunflowers]
  expect notebook.crossing_count == 3 and notebook.passages.size == 2
}

test "coming home by a new opening clears the trail, and shortens the last world's route" {
  outward = [low(:gold), low(:ruby), low(:gold)]
  expect after(outward).route_to(:autumn) == some([low(:gold), low(:ruby), low(:gold)])
  notebook = after(outward + [high(:ruby)])
  expect notebook.trail.is_empty()
  expect notebook.route_to(:autumn) == some([high(:ruby)])
}

test "a new world's route builds on the best one known, and not on a long trail" {
  notebook = after([low(:gold), low(:ruby), low(:azure), high(:ruby), low(:azure), high(:azure)])
  expect notebook.trail.size == 6
  expect notebook.route_to(:crystal) == some([low(:gold), high(:azure)])
}

test "a passage that closes a loop shortens the routes all along its far side" {
  round = perfect_round()
  expect after(round[..15]).cards().map(it => it.shortest_way.size) == List.filled_by(16, i => i)
  expect after(round).cards().map(it => it.shortest_way.size)
    == List.filled_by(16, i => min(i, 16 - i))
}

test "the way between two worlds turns at the fork" {
  notebook = after([low(:gold), low(:ruby), low(:ruby), low(:azure)])
  expect notebook.way_to(:lanterns) == some([low(:azure), low(:ruby)])
  expect notebook.way_to(:moon) is none
}

// The proof doesn't say that the search ends.
test "the search for a way ends, whatever loops the map has" (
  wandering: List<Opening>,
  goal: World,
) {
  notebook = after(perfect_round() + wandering)
  way = notebook.way_to(goal) else panic("every world is listed")
  expect notebook.here().follow(way) == goal and way.size <= 8
}

test "following the hints and then the way back always finishes" (start: List<Opening>) {
  var notebook = after(start)
  while notebook.way_onward() is some(way) {
    for opening in way { notebook.cross(opening) }
  }

  for opening in notebook.way_back() { notebook.cross(opening) }
  expect notebook.entries.size == world_count and notebook.finished_in is not none
}

test "a saved notebook reads back, unless a route in it is false" {
  saved = json.encode(after([low(:gold)]))
  expect json.try_decode<Notebook>(saved) == after([low(:gold)])
  expect json.try_decode<Notebook>(saved.replace("jungle", "moon")) is none
}

// Low Gold, Ruby, Gold and Azure, four times over.
fn perfect_round() -> List<Opening> {
  List.filled_by(16, i => low([Hoop.gold, :ruby, :gold, :azure][i % 4]))
}

// How many crossings each world is from home, by these pairs of joined worlds.
fn distances(walked: Set<(Int, Int)>) -> Map<Int, Int> {
  var found = Map<Int, Int>()
  found[Int(World.home)] = 0
  for distance in 0..16 {
    for (a, b) in walked {
      if found.get(a) == distance and not found.has(b) { found[b] = distance + 1 }
      if found.get(b) == distance and not found.has(a) { found[a] = distance + 1 }
    }
  }

  found
}

test "the notebook agrees with a plain list of the crossings, and reads back after each" (
  before: List<Opening>,
  afterward: List<Opening>,
) {
  route = before + perfect_round()[..each(0, 16)] + before.reversed() + afterward
  var notebook = Notebook(), stays: List<World> = [:home], finished_in: Int? = none
  var walked = Set<(Int, Int)>()
  for opening in route {
    from = stays[stays.size - 1]
    to = from.through(opening)
    stays.push(to)
    walked.add((min(Int(from), Int(to)), max(Int(from), Int(to))))
    if finished_in is none and to == :home and Set.of(stays).size == 16 {
      finished_in = stays.size - 1
    }

    notebook.cross(opening)
    expect notebook.here() == to and notebook.finished_in == finished_in
    expect notebook.entries.map(it => it.world) == Set.of(stays).keys()
    expect notebook.passages.size == walked.size
    shortest = distances(walked)
    expect notebook.cards().all(card => card.shortest_way.size == shortest[Int(card.world)])
    expect json.try_decode<Notebook>(json.encode(notebook)) == notebook
  }
}

// What's saved, with none of a Notebook's claims.
data Forgery {
  trail: List<Opening>,
  entries: List<Entry>,
  passages: List<Passage>,
  crossing_count: Int,
  finished_in: Int?,
}

Forgery is Json

fn is_read_back(route: [Opening], tamper: fn(edit Forgery)) -> Bool {
  var forgery = json.decode<Forgery>(json.encode(after(route)))
  tamper(edit forgery)
  json.try_decode<Notebook>(json.encode(forgery)) is not none
}

// It leads through Overgrown to Lantern Night, with crossings to spare.
const dawdle = [low(:gold), low(:gold), low(:gold), low(:gold), low(:gold), low(:ruby)]

test "a saved notebook is refused if it leaves out a world that it must have been in" {
  expect is_read_back(dawdle, (edit it) => {})
  expect not is_read_back([], (edit it) => it.entries.clear())
  for at in 0..3 {
    expect not is_read_back(dawdle, (edit it) => { _ = it.entries.remove(at) })
  }

  expect not is_read_back(dawdle, (edit it) => it.trail = [low(:ruby), low(:gold)])
}

test "a saved notebook is refused if its map isn't of its walk" {
  for from in [World.moon, :jungle] {
    extra = Passage { from, opening: low(:azure) }
    expect not is_read_back(dawdle, (edit it) => it.passages.push(extra))
  }

  twice = Passage { from: :jungle, opening: low(:gold) }
  expect not is_read_back(dawdle, (edit it) => it.passages.push(twice))

  // This does lead to Lantern Night, but by passages that weren't walked.
  shortcut = [high(:gold), high(:ruby)]
  expect not is_read_back(dawdle, (edit it) => it.trail = shortcut)
  expect not is_read_back(dawdle, (edit it) => it.entries[2].route = shortcut)
}

test "a saved notebook is refused if its score can't be right" {
  round = perfect_round() + [high(:gold), high(:gold)]
  expect is_read_back(round, (edit it) => it.finished_in = 18)
  for count in [3, 14, 17, 20] {
    expect not is_read_back(round, (edit it) => it.finished_in = count)
  }

  expect not is_read_back(round, (edit it) => it.finished_in = none)
  expect not is_read_back(dawdle + dawdle[..4] + dawdle, (edit it) => it.finished_in = 16)
  for count in [0, 5] {
    expect not is_read_back(dawdle, (edit it) => it.crossing_count = count)
  }
}

// `deliver` takes what's held to its garden and swaps there, so that generated games get to the
// end.
type Move = cross(Opening) | swap | deliver(times: u8) | muddle_again(u64) | start_again

// The keepsakes as README.md words them. Each has a place, which is none while it's held.
data Model { places: List<World?>, here: World, count: Int?, perfect: Int, best: Int? }

fn fewest_crossings(from: World, to: World) -> Int {
  var reached = Set.of([from]), count = 0
  while not reached.has(to) {
    reached = Set.of(
      reached.keys().flat_map(
        world => (Hoop.all.map(low) + Hoop.all.map(high)).map(opening => world.through(opening))
      )
    )
    count += 1
  }

  count
}

fn Model.new() -> Model {
  var model = Model { places: [], here: :home, count: none, perfect: 0, best: none }
  model.start_again()
  model
}

fn Model.lay_out(edit self, place_of: fn(Keepsake) -> World) {
  @places = Keepsake.all.map(it => some(place_of(it)))
  @perfect = Keepsake.all.sum(it => fewest_crossings(place_of(it), it.garden))
  @count = none
}

fn Model.start_again(edit self) {
  @here = :home
  @lay_out(it => Keepsake.all[(Int(it) + 15) % 16].garden)
}

fn Model.at(self, place: World?) -> Keepsake? {
  Keepsake.all.first_where(it => @places[Int(it)] == place)
}

fn Model.returned(self) -> Int { Keepsake.all.count(it => @places[Int(it)] == it.garden) }

fn Model.cross(edit self, opening: Opening) {
  @here = @here.through(opening)
  if @returned() < 16 { @count = @count.map(it => it + 1) }
}

fn Model.swap(edit self) -> Bool {
  (held, lying) = (@at(none), @at(@here))
  if lying?.garden == @here { return false }
  if held is some(it) { @places[Int(it)] = @here }
  if lying is some(it) { @places[Int(it)] = none }
  count = @count else 0
  @count = count
  if @returned() == 16 { @best = min(count - @perfect, @best else Int.max_value()) }
  true
}

fn play(edit book: Notebook, edit model: Model, move: Move) {
  match move {
    :cross(opening) => {
      book.cross(opening)
      model.cross(opening)
    }
    :swap => expect book.swap() == model.swap()
    :deliver(times) => for _ in 0..times % 24 {
      route = model.here.route_to(model.at(none)?.garden else model.here)
      for opening in route { play(edit book, edit model, :cross(opening)) }
      play(edit book, edit model, :swap)
    }
    :muddle_again(seed) => {
      book.muddle_again(seed)
      model.lay_out(
        it => World.all.first_where(world => book.muddle.lying_in(world) == it) else panic("lost")
      )
    }
    :start_again => {
      book.start_again()
      model.start_again()
    }
  }
}

test "the keepsakes agree with a plain model, and read back after each move" (moves: List<Move>) {
  var book = Notebook()
  var model = Model()
  for move in moves {
    play(edit book, edit model, move)
    expect book.here() == model.here and book.muddle.held == model.at(none)
    expect World.all.all(world => book.muddle.lying_in(world) == model.at(world))
    expect book.muddle.returned_count() == model.returned()
    expect book.muddle.count == model.count and book.muddle.perfect_count == model.perfect
    expect book.best == model.best
    expect json.try_decode<Notebook>(json.encode(book)) == book
  }
}

// Wastes some crossings with the first keepsake in hand, and then returns them all.
fn tidy(edit book: Notebook, wasted: Int) {
  _ = book.swap()
  for _ in 0..wasted { book.cross(low(:gold)) }
  while book.muddle.held is some(keepsake) {
    for opening in book.here().route_to(keepsake.garden) { book.cross(opening) }
    _ = book.swap()
  }
}

test "the best only gets better, and outlasts a new muddle and a new start" {
  var book = Notebook()
  for (wasted, best) in [(4, 4), (6, 4), (2, 2)] {
    tidy(edit book, wasted)
    expect book.muddle.is_finished() and book.best == best
    book.muddle_again(u64(wasted))
  }

  book.start_again()
  expect book == Notebook { ..Notebook(), best: 2 }
}

test "a saved notebook is refused if the keepsakes' count is too low to be true" {
  var book = Notebook()
  tidy(edit book, 2)
  saved = json.encode(book)
  expect json.try_decode<Notebook>(saved.replace(`"count":32`, `"count":30`)) is not none
  expect json.try_decode<Notebook>(saved.replace(`"count":32,`, each(`"count":29,`, ""))) is none
}

test "after any moves, the hints go by shortest ways, visit every garden and return every keepsake" (
  moves: List<Move>,
) {
  var book = Notebook()
  var model = Model()
  for move in moves { play(edit book, edit model, move) }
  while book.hint() is some(hint) {
    unvisited = World.all.filter(world => not book.has_visited(world))
    strays = World.all.filter(world => model.at(world)?.garden != world)
    goals: List<World> = if model.at(none) is some(held) {
      [held.garden]
    } else if unvisited.is_empty() {
      strays
    } else {
      unvisited
    }

    way = if hint is :go(openings) { openings } else { [] }
    expect goals.has(model.here.follow(way))
    expect way.size == goals.map(goal => fewest_crossings(model.here, goal)).min()
    play(edit book, edit model, if hint == :swap { :swap } else { :cross(way[0]) })
  }

  expect model.returned() == 16 and book.is_full()
}

// Returns the notebook as it was before the crossing.
fn cross_from(edit book: Notebook, opening: Opening) -> Notebook {
  before = copy book
  book.cross(opening)
  before
}

test "a crossing that's taken back leaves the notebook as it was, whatever it found or finished" (
  moves: List<Move>,
  opening: Opening,
) {
  var book = after(perfect_round()[..each(0, 14, 15)])
  var model = Model { ..Model(), here: book.here() }
  for move in moves { play(edit book, edit model, move) }
  before = cross_from(edit book, opening)
  book.take_back(before)
  expect book == before
}

test "taking back a round's last crossing brings back the whole trail, and unfinishes the round" {
  var book = after(perfect_round()[..15])
  before = cross_from(edit book, low(:azure))
  expect book.finished_in == 16 and book.trail.is_empty()
  book.take_back(before)
  expect book.finished_in is none and book.trail == perfect_round()[..15]
}
