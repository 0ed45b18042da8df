import json
import ./worlds { World, low }

// `errand` carries what's held to its garden and swaps there, so that generated games get to the
// end.
type Step = cross(Opening) | swap | errand(times: u8) | take_back(times: u8)

// A crossing that still stands, as the ticket words it.
data Made { opening: Opening, was_counted: Bool }

// The page's notebook and history, beside a plain list of the crossings.
data Game { book: Notebook, history: History, made: List<Made> = [], presses: Int = 0 }

fn Game.new() -> Game { Game { book: Notebook(), history: History() } }

fn Game.cross(edit self, opening: Opening) {
  was_counted = @book.muddle.count is not none and @book.muddle.returned_count() < 16
  @made.push(Made { opening, was_counted })
  @presses = 0
  @history.note_crossing(@book)
  @book.cross(opening)
}

// Whether the rules allow it, with the keepsakes where they are now.
fn Game.may_take_back(self) -> Bool {
  last = @made.last() else return false
  if @presses == 3 or (last.was_counted and @book.muddle.returned_count() == 16) { return false }
  origin = @book.here().through(last.opening)
  count = @made[..@made.size - 1].count(it => it.was_counted)
  count + @book.muddle.crossings_needed(origin) >= 30
}

fn Game.take_back(edit self) -> Bool {
  (is_allowed, earlier) = (@may_take_back(), copy @book)
  is_taken = if @history.latest() is some(before) { @book.take_back(before) } else { false }
  expect is_taken == is_allowed
  expect @book.muddle.held == earlier.muddle.held and @book.best == earlier.best
  expect World.all.all(it => @book.muddle.lying_in(it) == earlier.muddle.lying_in(it))
  if is_taken {
    @history.note_taking_back()
    _ = @made.pop()
    @presses += 1
  }

  is_taken
}

fn Game.play(edit self, step: Step) {
  match step {
    :cross(opening) => @cross(opening)
    :swap => _ = @book.swap()
    :errand(times) => for _ in 0..times % 24 {
      here = @book.here()
      for opening in here.route_to(@book.muddle.held?.garden else here) { @cross(opening) }
      _ = @book.swap()
    }
    :take_back(times) => for _ in 0..=times % 4 { _ = @take_back() }
  }
}

test "the round is always that of the crossings that still stand, and it reads back" (
  steps: List<Step>,
) {
  var game = Game()
  for step in steps {
    game.play(step)
    var plain = Notebook()
    for it in game.made { plain.cross(it.opening) }

    book = game.book
    expect book.trail == plain.trail and book.crossing_count == game.made.size
    expect book.entries == plain.entries and book.passages == plain.passages
    expect book.finished_in == plain.finished_in
    expect (book.muddle.count else 0) == game.made.count(it => it.was_counted)
    expect json.try_decode<Notebook>(json.encode(book)) == book
  }
}

test "three in a row is the limit, and only a crossing starts a new row" {
  var game = Game()
  for _ in 0..6 { game.cross(low(:gold)) }
  expect List.filled_by(4, _ => game.take_back()) == [true, true, true, false]
  game.play(:swap)
  game.play(:swap)
  expect not game.take_back()

  game.cross(low(:ruby))
  expect List.filled_by(4, _ => game.take_back()) == [true, true, true, false]
  expect game.book.crossing_count == 1 and game.book.here() == :jungle
}
