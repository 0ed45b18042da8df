import json
import ./worlds { low }

// `errand` carries what's held to its garden and swaps there, so that generated games get to the
// end.
type Step = cross(Opening) | swap | errand(times: u8) | take_back(times: u8)

// A crossing or a swap that still stands.
type Made = crossing(Opening) | swap

// The page's notebook and history, beside a plain list of what has been done.
data Game { book: Notebook, history: History, made: List<Made> = [], presses: Int = 0 }

fn Game.new() -> Game { Game { book: Notebook(), history: History() } }

fn Game.cross(edit self, opening: Opening) {
  @made.push(:crossing(opening))
  @presses = 0
  @history.note_crossing(@book)
  @book.cross(opening)
}

fn Game.swap(edit self) {
  if not @book.swap() { return }
  @history.end()
  @made.push(:swap)
}

fn Game.take_back(edit self) -> Bool {
  is_allowed = @presses < 3 and @made.last() is some(:crossing(_))
  expect (@history.latest() is not none) == is_allowed
  @book.take_back(@history.latest() else return false)
  @history.note_taking_back()
  _ = @made.pop()
  @presses += 1
  true
}

fn Game.play(edit self, step: Step) {
  match step {
    :cross(opening) => @cross(opening)
    :swap => @swap()
    :errand(times) => for _ in 0..times % 24 {
      here = @book.here()
      for opening in here.route_to(@book.muddle.held?.garden else here) { @cross(opening) }
      @swap()
    }
    :take_back(times) => for _ in 0..=times % 4 { _ = @take_back() }
  }
}

test "the notebook is always that of a game with no taking back, and it reads back" (
  steps: List<Step>,
) {
  var game = Game()
  for step in steps {
    game.play(step)
    var plain = Notebook()
    for it in game.made {
      if it is :crossing(opening) { plain.cross(opening) } else { _ = plain.swap() }
    }

    expect game.book == plain
    expect json.try_decode<Notebook>(json.encode(game.book)) == game.book
  }
}

test "three in a row is the limit, and only a crossing starts a new row" {
  var game = Game()
  for _ in 0..6 { game.cross(low(:gold)) }
  expect List.filled_by(4, _ => game.take_back()) == [true, true, true, false]

  game.cross(low(:ruby))
  expect List.filled_by(4, _ => game.take_back()) == [true, true, true, false]
  expect game.book.crossing_count == 1 and game.book.here() == :jungle
}

test "a taking, a putting down and an exchange each end what can be taken back" {
  var game = Game()
  for opening in [low(:gold), low(:ruby), low(:ruby)] {
    game.cross(opening)
    game.swap()
    expect not game.take_back()
  }

  expect game.book.muddle.held is none and game.book.muddle.count == 2
}

test "the crossing that led to the last return stays, but one after it can be taken back" {
  var game = Game()
  game.swap()
  for _ in 0..4 { game.cross(low(:gold)) }
  game.play(:errand(16))
  expect not game.take_back()

  // There's nothing left to swap, so this one is refused, and ends nothing.
  game.cross(low(:gold))
  game.swap()
  expect game.take_back() and game.book.muddle.count == 34 and game.book.best == 4
}
