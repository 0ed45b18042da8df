// The notebook, beside or below the picture.
import ./journey
import ./routes { Routes }
import ./rules/notebook { world_count }
import ./rules/worlds { Hoop, high, low }
import ./wanderer

pub view Sidebar() {
  <aside aria-label="Notebook">
    <header>
      <h1>"Three Rings, Many Gardens"</h1>
      <p>
        "Each view through the hoops is this same spot in another world. Visit all sixteen, and find your way home."
      </p>
    </header>
    <Tally/>
    <Openings/>
    <Routes/>
  </aside>
}

view Tally() {
  live found = journey.book.entries.size

  <div class="tally">
    <strong>"{@found} of {world_count} gardens"</strong>
    <span>{journey.book.crossing_count.with_noun("crossing", "crossings")}</span>
    <progress aria-label="Gardens visited" value={@found} max={world_count}></progress>
  </div>
}

// A double click counts as one, since crossing twice would only lead straight back.
view Openings() {
  <div class="openings" role="group" aria-label="Go through one opening">
    for i, opening in Hoop.all.map(high) + Hoop.all.map(low) key i {
      <button
        class="crossing hoop-{opening.hoop.name} half-{opening.half.name}"
        aria-label="Go through {opening.title()}"
        on.click={if event.click_count < 2 { wanderer.then_cross(opening) }}
      >
        {opening.title()}
      </button>
    }
  </div>
}
