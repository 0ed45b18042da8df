// The notebook's list of the worlds that have been visited, each with a shortest route from home.
import ./journey
import ./names { name_of, what_lies_in }
import ./postcard { Postcard }
import ./chips { Chips }
import ./rules/notebook { Card, world_count }
import ./wanderer

pub view Routes() {
  live missing = world_count - journey.book.entries.size

  <ol class="entries">
    for card in journey.book.cards() key card.world { <CardRow card={card}/> }
  </ol>
  if @missing > 0 {
    <p class="missing">
      "{@missing.with_noun("garden", "gardens")} still to find. Each is noted here with a route that leads to it from home."
    </p>
  }
}

view CardRow(card: Card) {
  live is_here = card.world == journey.here

  <li class.here={@is_here}>
    <Postcard world={card.world}/>
    <div>
      <h3>{name_of(card.world)}</h3>
      <p class="lying">{what_lies_in(journey.muddle, card.world)}</p>
      <Chips openings={card.shortest_way}/>
    </div>
    <button
      class="small"
      aria-label="Go to {name_of(card.world)}"
      disabled={@is_here}
      on.click={wanderer.go_to(card.world)}
    >
      if @is_here { "Here" } else { "Go" }
    </button>
  </li>
}
