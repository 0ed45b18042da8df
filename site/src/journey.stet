// The notebook, which is kept in the browser. It also says which world the wanderer is in.
import storage
import widgets/toasts
import ./names
import ./rules/history { History }
import ./rules/notebook { Notebook }
import ./rules/worlds { Opening }
import ./wanderer

// Tabs share one notebook.
live saved = storage.slot("notebook", Notebook(), on.outside_change: hear_other_tab())

pub live book = @saved.value
pub live here = @book.here()
pub live muddle = @book.muddle

// This tab's own crossings. It isn't saved, so nothing is taken back past a reload.
var history = History()

pub live can_take_back = @history.latest() is not none

// Whether the round has just been finished, in this tab.
pub var is_celebrating = false

// Whether the last keepsake has just been returned, in this tab.
pub var is_admiring = false

// What a screen reader is told of this tab's latest swap or new muddle.
pub var announcement = ""

// Text that can't be read stays saved until the first change, so a reload has to know this too.
live is_message_dismissed = storage.slot("notebook.dismissed", false, shows_notice: false)

// The first crossing or swap stops this task, which takes its toast away.
task tell_of_new_notebook {
  run while @saved.is_unreadable and @saved.found is none and not @is_message_dismissed.value

  // A screen reader doesn't announce what was already there when the page appeared.
  await sleep(250ms)
  text = "Your saved notebook couldn't be read, so this is a new one."
  _ = await toasts.show_with_button(text, "OK", kind: :warning, duration: 0s)
  @is_message_dismissed.set(true)
}

// This tab's plans may now start from the wrong world, and its last swap is old news.
fn hear_other_tab() {
  wanderer.stop()
  @history = History()
  @announcement = ""
  if not @muddle.is_finished() { @is_admiring = false }
}

// The unreadable text has been replaced, so the next that turns up gets its own message.
fn forget_dismissal() {
  if @is_message_dismissed.value { @is_message_dismissed.set(false) }
}

pub fn cross(openings: [Opening]) {
  for opening in openings {
    before = @saved.change(it => {
      newest = copy it
      it.cross(opening)
      newest
    })

    @history.note_crossing(before)
    forget_dismissal()
    if @book.finished_in == @book.crossing_count { @is_celebrating = true }
  }
}

pub fn take_back() {
  before = copy (@history.latest() else return)

  // Another tab may have saved a change that this one hasn't heard of yet.
  shown = copy @book
  is_taken = @saved.change(it => {
    if it != shown { return false }
    it.take_back(before)
    true
  })

  if not is_taken { return }
  @history.note_taking_back()
  wanderer.return_to_start()
}

pub fn swap() {
  if not @saved.change(it => it.swap()) { return }
  @history.note_swap()
  forget_dismissal()
  @announcement = names.swap_report(@muddle, @here)
  @is_admiring = @muddle.is_finished()
}

pub fn muddle_again() {
  seed = Random.bytes(8).load_le64(0)
  @saved.change(it => it.muddle_again(seed))
  @history = History()
  @announcement = "The keepsakes are muddled again. The perfect count is {@muddle.perfect_count}."
  @is_admiring = false
}

pub fn stop_admiring() { @is_admiring = false }

pub fn end_celebration() { @is_celebrating = false }

pub fn start_again() {
  @saved.change(it => it.start_again())
  @history = History()
  @announcement = ""
  @is_celebrating = false
  @is_admiring = false
  wanderer.return_to_start()
}
