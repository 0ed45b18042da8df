// The notebook, which is kept in the browser. It also says which world the wanderer is in.
import storage
import ./rules/notebook { Notebook }
import ./rules/worlds { Opening }
import ./wanderer

// Tabs share one notebook. When another changes it, this tab's plans start from the wrong world.
live saved = storage.slot("notebook", Notebook(), on.outside_change: wanderer.stop())

pub live book = @saved.value
pub live here = @book.here()

// Whether the round has just been finished, in this tab.
pub var is_celebrating = false

pub fn cross(openings: [Opening]) {
  for opening in openings {
    @saved.change(it => it.cross(opening))
    if @book.finished_in == @book.crossing_count { @is_celebrating = true }
  }
}

pub fn end_celebration() { @is_celebrating = false }

pub fn start_again() {
  @saved.set(Notebook())
  @is_celebrating = false
  wanderer.return_to_start()
}
