// The welcome home, once every world has been visited.
import widgets/dialog
import ./journey
import ./keys
import ./names { name_of }
import ./postcard { Postcard }
import ./rules/notebook { world_count }

pub view Ending(crossing_count: Int) {
  // A key that's let go inside a dialog isn't heard outside it.
  task stand_still { keys.release_all() }

  <dialog.Dialog class="ending" aria-label="Home again" on.close={journey.end_celebration()}>
    <h2>"Home again"</h2>
    <p>
      "You visited all sixteen gardens and came home in {crossing_count} crossings. "
      if crossing_count == world_count {
        "That's a perfect round: it can't be done in fewer."
      } else {
        "It can be done in {world_count}."
      }
    </p>
    <ol>
      for entry in journey.book.entries key entry.world {
        <li><Postcard world={entry.world}/>{name_of(entry.world)}</li>
      }
    </ol>
    <footer>
      <button on.click={start_again()}>"Start a new notebook"</button>
      // Space may still be held from the last glide, and its repeats would press this.
      <button
        class="primary"
        autofocus
        on.click={journey.end_celebration()}
        on.keydown.space={if event.repeat { event.prevent_default() }}
      >
        "Keep wandering"
      </button>
    </footer>
  </dialog.Dialog>
}

pub action start_again() {
  skip if running

  detail = "Your routes and your map will be erased, and you'll be back at home. The keepsakes go back to the first muddle."
  if await dialog.confirm(
    "Start a new notebook?",
    detail: detail,
    accept: "Erase it",
    is_destructive: true,
  ) {
    journey.start_again()
  }
}
