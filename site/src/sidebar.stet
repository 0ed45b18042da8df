// The notebook, beside or below the picture.
import widgets/tabs
import ./atlas { Atlas }
import ./chips { Chips }
import ./clicks { is_first_click }
import ./ending
import ./guide { Guide }
import ./journey
import ./names { swap_title }
import ./routes { Routes }
import ./rules/muddle { Muddle }
import ./rules/notebook { world_count }
import ./rules/worlds { Hoop, high, low }
import ./satchel { Satchel }
import ./undo { Undo }
import ./wanderer

table Section | title: Str {
  routes      | "Routes"
  map         | "Map"
  guide       | "Guide"
}

pub view Sidebar() {
  var section = Section.routes

  <aside aria-label="Notebook">
    <header>
      <h1>"Three Rings, Many Gardens"</h1>
      <p>
        "Each view through the hoops is this same spot in another world. Visit all sixteen, find your way home, and take every keepsake back to its own garden."
      </p>
    </header>
    <Tally/>
    <Satchel/>
    <Advice/>
    <Openings/>
    if journey.book.best is some(best) {
      <div class="encore">
        <span id="best">"Your best: {best} over perfect"</span>
        <button class="small" on.click={ending.muddle_again()}>"Muddle them again"</button>
      </div>
    }
    <tabs.Tabs
      id="notebook"
      aria-label="Notebook pages"
      items={Section.all}
      selected={@section}
      on.select={@section = value}
    >
      view label(tab) { {tab.title} }
    </tabs.Tabs>
    <tabs.Panel id="notebook">
      match @section {
        :routes => <Routes/>
        :map => <Atlas/>
        :guide => <Guide/>
      }
    </tabs.Panel>
    if journey.book.crossing_count > 0 or journey.muddle != Muddle.first() {
      <footer><button class="small" on.click={ending.start_again()}>"Start again"</button></footer>
    }
  </aside>
}

view Tally() {
  live found = journey.book.entries.size

  <div class="tally">
    <strong>"{@found} of {world_count} gardens"</strong>
    <span>{journey.book.crossing_count.with_noun("crossing", "crossings")}</span>
    <progress aria-label="Gardens visited" value={@found} max={world_count}></progress>
    <Undo/>
  </div>
}

view Advice() {
  var wants_hints = false

  <div class="advice" role="status">
    if journey.book.finished_in is some(count) {
      <p>"You made the whole round in {count} crossings."</p>
    } else if journey.book.is_full() {
      <p>"That's every garden. Now find your way home."</p>
    }
    if journey.book.hint() is some(hint) {
      <label><input type="checkbox" role="switch" checked={edit @wants_hints}/>"Hints"</label>
      if @wants_hints {
        <span id="hint">
          match hint {
            :go(way) => {
              "Try " <Chips openings={way}/>
            }
            :swap => "{swap_title(journey.muddle, journey.here)}"
          }
        </span>
      }
    }
  </div>
}

view Openings() {
  <div class="openings">
    <p>"Each hoop has two openings. Go through one:"</p>
    for i, opening in Hoop.all.map(high) + Hoop.all.map(low) key i {
      <button
        class="crossing hoop-{opening.hoop.name} half-{opening.half.name}"
        aria-label="Go through {opening.title()}"
        on.click={if is_first_click(event) { wanderer.then_cross(opening) }}
      >
        {opening.title()}
      </button>
    }
  </div>
}
