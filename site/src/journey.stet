// The notebook, which is kept in the browser. It also says which world the wanderer is in.
import storage
import ./rules/notebook { Notebook }
import ./rules/worlds { Opening }

live saved = storage.slot("notebook", Notebook())

pub live book = @saved.value
pub live here = @book.here()

pub fn cross(openings: [Opening]) {
  for opening in openings { @saved.change(it => it.cross(opening)) }
}
