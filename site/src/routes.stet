// The notebook's list of the worlds that have been visited, each with its route from home.
import ./journey
import ./names { name_of }
import ./postcard { Postcard }
import ./chips { Chips }
import ./rules/notebook { Entry, world_count }
import ./wanderer

pub view Routes() {
  live missing = world_count - journey.book.entries.size

  <ol class="entries">
    for entry in journey.book.entries key entry.world { <EntryRow entry={entry}/> }
  </ol>
  if @missing > 0 {
    <p class="missing">
      "{@missing.with_noun("garden", "gardens")} still to find. Each is noted here with a route that leads to it from home."
    </p>
  }
}

view EntryRow(entry: Entry) {
  live is_here = entry.world == journey.here

  <li class.here={@is_here}>
    <Postcard world={entry.world}/>
    <div>
      <h3>{name_of(entry.world)}</h3>
      <Chips openings={entry.route}/>
    </div>
    <button
      class="small"
      aria-label="Go to {name_of(entry.world)}"
      disabled={@is_here}
      on.click={wanderer.go_to(entry.world)}
    >
      if @is_here { "Here" } else { "Go" }
    </button>
  </li>
}
