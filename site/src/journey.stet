// The notebook, which is kept in the browser. It also says which world the wanderer is in.
import storage
import widgets/toasts
import ./rules/notebook { Notebook }
import ./rules/worlds { Opening }
import ./wanderer

// Tabs share one notebook. When another changes it, this tab's plans start from the wrong world.
live saved = storage.slot("notebook", Notebook(), on.outside_change: wanderer.stop())

pub live book = @saved.value
pub live here = @book.here()

// Whether the round has just been finished, in this tab.
pub var is_celebrating = false

// Text that can't be read stays saved until the first crossing, so a reload has to know this too.
live is_message_dismissed = storage.slot("notebook.dismissed", false, shows_notice: false)

// The first crossing stops this task, which takes its toast away.
task tell_of_new_notebook {
  run while @saved.is_unreadable and @saved.found is none and not @is_message_dismissed.value

  // A screen reader doesn't announce what was already there when the page appeared.
  await sleep(250ms)
  text = "Your saved notebook couldn't be read, so this is a new one."
  _ = await toasts.show_with_button(text, "OK", kind: :warning, duration: 0s)
  @is_message_dismissed.set(true)
}

pub fn cross(openings: [Opening]) {
  for opening in openings {
    @saved.change(it => it.cross(opening))
    if @is_message_dismissed.value { @is_message_dismissed.set(false) }
    if @book.finished_in == @book.crossing_count { @is_celebrating = true }
  }
}

pub fn end_celebration() { @is_celebrating = false }

pub fn start_again() {
  @saved.set(Notebook())
  @is_celebrating = false
  wanderer.return_to_start()
}
