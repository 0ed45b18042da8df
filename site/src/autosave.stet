// Keeps the notebook in the browser, and says so if the one that's there can't be read.
import storage
import widgets/toasts
import ./journey
import ./rules/notebook { Notebook }

// Tabs share one notebook.
live slot = storage.slot("notebook", Notebook(), on.outside_change: journey.hear_other_tab())

pub live book = @slot.value

// Changes the newest saved notebook, which this tab may not have heard of yet.
pub fn change<R: Owned>(make_change: pure fn(edit Notebook) -> R) -> R { @slot.change(make_change) }

// The same, for a crossing or a swap. The first of those replaces any unreadable text, so the next
// that turns up gets its own message.
pub fn make_move<R: Owned>(move: pure fn(edit Notebook) -> R) -> R {
  outcome = change(move)
  if @is_message_dismissed.value { @is_message_dismissed.set(false) }
  outcome
}

// Text that can't be read stays saved until the first change, so a reload has to know this too.
live is_message_dismissed = storage.slot("notebook.dismissed", false, shows_notice: false)

// The first crossing or swap stops this task, which takes its toast away.
task tell_of_new_notebook {
  run while @slot.is_unreadable and @slot.found is none and not @is_message_dismissed.value

  // A screen reader doesn't announce what was already there when the page appeared.
  await sleep(250ms)
  text = "Your saved notebook couldn't be read, so this is a new one."
  _ = await toasts.show_with_button(text, "OK", kind: :warning, duration: 0s)
  @is_message_dismissed.set(true)
}
