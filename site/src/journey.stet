// The notebook, which also says which world the wanderer is in, and each change that's made to it.
import ./autosave
import ./names
import ./rules/history { History }
import ./rules/worlds { Opening }
import ./wanderer

pub live book = autosave.book
pub live here = @book.here()
pub live muddle = @book.muddle

// This tab's own crossings. It isn't saved, so nothing is taken back past a reload.
var history = History()

pub live can_take_back = @history.latest() is not none

// The round ends with "Home again", and a muddle with "Everything in its place".
pub type Ending = home_again | all_in_place

// The endings that were reached in this tab, and haven't been dismissed.
var due_endings = Set<Ending>()

// What a screen reader is told of this tab's latest swap or new muddle.
pub var announcement = ""

pub fn is_due(ending: Ending) -> Bool { @due_endings.has(ending) }

pub fn dismiss(ending: Ending) { @due_endings.swap_remove(ending) }

// This follows each change that can't be taken back: a swap, a new muddle, a new start, or anything
// that another tab does. `news` replaces what a screen reader was last told.
fn move_on(news: Str) {
  @history.end()
  @announcement = news
  if not @muddle.is_finished() { dismiss(:all_in_place) }
}

pub fn cross(openings: [Opening]) {
  for opening in openings {
    before = autosave.make_move(it => {
      newest = copy it
      it.cross(opening)
      newest
    })

    @history.note_crossing(before)
    if @book.finished_in == @book.crossing_count { @due_endings.add(:home_again) }
  }
}

pub fn take_back() {
  before = copy (@history.latest() else return)

  // Another tab may have saved a change that this one hasn't heard of yet.
  shown = copy @book
  is_taken = autosave.change(it => {
    if it != shown { return false }
    it.take_back(before)
    true
  })

  if not is_taken { return }
  @history.note_taking_back()
  wanderer.return_to_start()
}

pub fn swap() {
  if not autosave.make_move(it => it.swap()) { return }
  move_on(names.swap_report(@muddle, @here))
  if @muddle.is_finished() { @due_endings.add(:all_in_place) }
}

pub fn muddle_again() {
  seed = Random.bytes(8).load_le64(0)
  autosave.change(it => it.muddle_again(seed))
  move_on("The keepsakes are muddled again. The perfect count is {@muddle.perfect_count}.")
}

pub fn start_again() {
  autosave.change(it => it.start_again())
  move_on("")
  dismiss(:home_again)
  wanderer.return_to_start()
}

pub fn hear_other_tab() {
  // This tab's plans may now start from the wrong world.
  wanderer.stop()
  move_on("")
}
