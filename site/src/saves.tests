// How the page tests give a tab a saved notebook, and read back what it has saved.
import json
import test_tabs { BrowserTab, wait }
import ./rules/notebook { Notebook }
import ./rules/worlds { World }
import ./visitor { arrive_in_a_hurry, cross }

// A perfect round, as it was saved by the page that gave Crystal a route of fourteen crossings.
// That was before there were keepsakes.
pub const old_perfect_round: Str = embed "saves/long_routes.json"

// What the rules made of this, when a swap could outlast its crossing: with a best of 0, take the
// sled, cross low Ruby, swap and take it back. The sled is returned after no crossings, to a garden
// that isn't listed. No game can lead there now, so it can't be made again.
pub const old_unearned_return: Str = embed "saves/unearned.json"

// The tab hears of it as another tab's change, unless `is_heard` is false. The picture follows at
// the next frame.
pub fn store(tab: BrowserTab, book: Notebook, is_heard: Bool = true) {
  store_text(tab, json.encode(book), is_heard: is_heard)
}

// The same for any text, and none erases the notebook.
pub fn store_text(tab: BrowserTab, text: Str?, is_heard: Bool = true) {
  tab.store(:local, "notebook", text, is_heard: is_heard)
}

pub fn saved_text(tab: BrowserTab) -> Text {
  tab.stored(:local, "notebook") else panic("nothing has been saved")
}

pub fn saved_notebook(tab: BrowserTab) -> Notebook {
  text = tab.stored(:local, "notebook") else return Notebook()
  json.try_decode<Notebook>(text) else panic("what the page saves can be read")
}

// Puts the wanderer in a world without moving them, as another tab's walk would.
pub fn put_in(tab: BrowserTab, world: World) {
  var book = Notebook()
  for opening in World.home.route_to(world) { book.cross(opening) }
  store(tab, book)
  wait(250ms)
}

// Reloads with a notebook that can't be read, and waits for the message that says so.
pub fn spoil_notebook(tab: BrowserTab) {
  store_text(tab, "oops")
  tab.reload()
  wait(500ms)
}

pub fn arrive_with_unreadable_notebook() -> BrowserTab {
  tab = arrive_in_a_hurry()
  cross(tab, ["low Gold"])
  spoil_notebook(tab)
  tab
}

pub const unreadable_message = "Your saved notebook couldn't be read, so this is a new one."

pub fn is_told(tab: BrowserTab) -> Bool { tab.is_visible(unreadable_message) }
