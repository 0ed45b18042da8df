// The notebook, which also says which world the wanderer is in, and each change that's made to it.
import ./autosave
import ./names
import ./rules/history { History }
import ./rules/worlds { Opening }
import ./wanderer

pub live book = autosave.book
pub live here = @book.here()
pub live muddle = @book.muddle

// This tab's own crossings. It isn't saved, so nothing is taken back past a reload.
var history = History()

pub live can_take_back = @history.latest() is not none

// Whether the round has just been finished, in this tab.
pub var is_celebrating = false

// Whether the last keepsake has just been returned, in this tab.
pub var is_admiring = false

// What a screen reader is told of this tab's latest swap or new muddle.
pub var announcement = ""

// This tab's plans may now start from the wrong world, and its last swap is old news.
pub fn hear_other_tab() {
  wanderer.stop()
  @history = History()
  @announcement = ""
  if not @muddle.is_finished() { @is_admiring = false }
}

pub fn cross(openings: [Opening]) {
  for opening in openings {
    before = autosave.make_move(it => {
      newest = copy it
      it.cross(opening)
      newest
    })

    @history.note_crossing(before)
    if @book.finished_in == @book.crossing_count { @is_celebrating = true }
  }
}

pub fn take_back() {
  before = copy (@history.latest() else return)

  // Another tab may have saved a change that this one hasn't heard of yet.
  shown = copy @book
  is_taken = autosave.change(it => {
    if it != shown { return false }
    it.take_back(before)
    true
  })

  if not is_taken { return }
  @history.note_taking_back()
  wanderer.return_to_start()
}

pub fn swap() {
  if not autosave.make_move(it => it.swap()) { return }
  @history.note_swap()
  @announcement = names.swap_report(@muddle, @here)
  @is_admiring = @muddle.is_finished()
}

pub fn muddle_again() {
  seed = Random.bytes(8).load_le64(0)
  autosave.change(it => it.muddle_again(seed))
  @history = History()
  @announcement = "The keepsakes are muddled again. The perfect count is {@muddle.perfect_count}."
  @is_admiring = false
}

pub fn stop_admiring() { @is_admiring = false }

pub fn end_celebration() { @is_celebrating = false }

pub fn start_again() {
  autosave.change(it => it.start_again())
  @history = History()
  @announcement = ""
  @is_celebrating = false
  @is_admiring = false
  wanderer.return_to_start()
}
