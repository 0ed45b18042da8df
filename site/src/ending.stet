// The two endings: the welcome home once every world has been visited, and the last keepsake's
// return.
import widgets/dialog
import ./journey
import ./keys
import ./names { name_of }
import ./postcard { Postcard }
import ./rules/notebook { world_count }
import ./wanderer

pub view Endings() {
  if journey.is_due(:all_in_place) {
    <AllInPlace/>
  } else if journey.is_due(:home_again)
      and journey.here == :home
      and wanderer.is_at_rest
      and journey.book.finished_in is some(count) {
    <HomeAgain crossing_count={count}/>
  }
}

view HomeAgain(crossing_count: Int) {
  // A key that's let go inside a dialog isn't heard outside it.
  task stand_still { keys.release_all() }

  <dialog.Dialog class="ending" aria-label="Home again" on.close={journey.dismiss(:home_again)}>
    <h2>"Home again"</h2>
    <p>
      "You visited all sixteen gardens and came home in {crossing_count} crossings. "
      if crossing_count == world_count {
        "That's a perfect round: it can't be done in fewer."
      } else {
        "It can be done in {world_count}."
      }
    </p>
    <ol>
      for entry in journey.book.entries key entry.world {
        <li><Postcard world={entry.world}/>{name_of(entry.world)}</li>
      }
    </ol>
    <footer>
      <button on.click={start_again()}>"Start a new notebook"</button>
      <KeepWandering on.press={journey.dismiss(:home_again)}/>
    </footer>
  </dialog.Dialog>
}

view AllInPlace() {
  task stand_still { keys.release_all() }

  <dialog.Dialog
    class="ending"
    aria-label="Everything in its place"
    on.close={journey.dismiss(:all_in_place)}
  >
    <h2>"Everything in its place"</h2>
    <p>"All sixteen keepsakes are back in their own gardens."</p>
    <dl>
      <div><dt>"Crossings"</dt><dd>{journey.muddle.count else 0}</dd></div>
      <div><dt>"Perfect count"</dt><dd>{journey.muddle.perfect_count}</dd></div>
      if journey.book.best is some(best) {
        <div><dt>"Your best"</dt><dd>"{best} over perfect"</dd></div>
      }
    </dl>
    <footer>
      <button on.click={muddle_again()}>"Muddle them again"</button>
      <KeepWandering on.press={journey.dismiss(:all_in_place)}/>
    </footer>
  </dialog.Dialog>
}

// Space may still be held from the last glide or swap, and its repeats would press this.
view KeepWandering(on.press) {
  <button
    class="primary"
    autofocus
    on.click={on.press()}
    on.keydown.space={if event.repeat { event.prevent_default() }}
  >
    "Keep wandering"
  </button>
}

// It only asks if there's a muddle under way to lose.
pub action muddle_again() {
  skip if running

  if journey.muddle.count is not none and not journey.muddle.is_finished() {
    detail = "The keepsakes that you've returned will be muddled too, and their count starts over."
    if not await dialog.confirm(
      "Give up this muddle?",
      detail: detail,
      accept: "Give it up",
      is_destructive: true,
    ) {
      return
    }
  }

  journey.muddle_again()
}

pub action start_again() {
  skip if running

  detail = "Your routes and your map will be erased, and you'll be back at home. The keepsakes go back to the first muddle."
  if await dialog.confirm(
    "Start a new notebook?",
    detail: detail,
    accept: "Erase it",
    is_destructive: true,
  ) {
    journey.start_again()
  }
}
