// The notebook, which is kept in the browser. It also says which world the wanderer is in.
import storage
import ./rules/notebook { Notebook }
import ./rules/worlds { Opening }
import ./wanderer

// Tabs share one notebook. When another changes it, this tab's plans start from the wrong world.
live saved = storage.slot("notebook", Notebook(), on.outside_change: wanderer.stop())

pub live book = @saved.value
pub live here = @book.here()

pub fn cross(openings: [Opening]) {
  for opening in openings { @saved.change(it => it.cross(opening)) }
}
