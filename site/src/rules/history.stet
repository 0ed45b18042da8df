// The crossings that one tab may take back.
import ./notebook { Notebook }
import ./worlds { Opening }

const most_in_a_row = 3

pub type History {
  // The notebook as it was before each crossing since the last swap, oldest first. More than three
  // are kept, since a new crossing starts a new row of presses.
  bookmarks: List<Notebook> = [],
  // How many have been taken back since the last crossing was made.
  in_a_row: Size = 0,
}
  claim @in_a_row <= most_in_a_row

pub fn History.new() -> History { History {} }

// The notebook as it was before the crossing that's next to be taken back.
pub fn History.latest(self) -> read Notebook? {
  if @in_a_row < most_in_a_row { @bookmarks.last() } else { none }
}

pub fn History.note_crossing(edit self, take before: Notebook) {
  claim @bookmarks == old @bookmarks + [old before] and @in_a_row == 0
  claim @latest() == old before

  @bookmarks.push(before)
  @in_a_row = 0
}

// Nothing that has been done so far can be taken back. A swap has to call this, since one that
// outlasted the crossing to its garden would have cost nothing to get to.
pub fn History.end(edit self) {
  claim @bookmarks.is_empty() and @latest() is none

  self = History()
}

pub fn History.note_taking_back(edit self) {
  require @latest() is not none
  claim @bookmarks == (old @bookmarks)[..old @bookmarks.size - 1]
  claim @in_a_row == old @in_a_row + 1

  // Three is the limit that the Guide gives, so it's written out and not taken from the constant.
  claim @in_a_row <= 3 and (@latest() is none) == (@in_a_row == 3 or @bookmarks.is_empty())

  _ = @bookmarks.pop()
  @in_a_row += 1
}

// The page doesn't call this. It makes a crossing and some swaps, and then takes the crossing back.
pub fn there_and_back(
  start: Notebook,
  take history: History,
  opening: Opening,
  swap_count: Size,
) -> Notebook? {
  // Whatever has been done since, nothing that the crossing led to is kept without it.
  claim if result is some(book) { identical(book, start) }

  // It's refused after any swap, unless that was refused itself, and never otherwise.
  claim (result is none)
    == (swap_count > 0 and not start.muddle.is_tidy(start.here().through(opening)))

  var book = copy start
  history.note_crossing(book)
  book.cross(opening)
  spec crossed = book
  for done in 0..swap_count {
    invariant if done == 0 or crossed.muddle.is_tidy(crossed.here()) {
      identical(book, crossed) and history.latest() is some(before) and identical(before, start)
    } else {
      history.latest() is none
    }

    if book.swap() { history.end() }
  }

  book.take_back(try history.latest())
  book
}
