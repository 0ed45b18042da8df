// The notebook's panel on the keepsakes: their score, what's here and in hand, and the swap button.
import ./clicks { is_first_click }
import ./journey
import ./names { returned_tally, swap_title, what_lies_in, with_garden }
import ./vignette { Vignette }
import ./wanderer

pub view Satchel() {
  live count = journey.muddle.count else 0

  <section class="satchel" aria-label="Keepsakes">
    <p class="score">
      <strong>{returned_tally(journey.muddle)}</strong>
      <span>
        "{@count.with_noun("crossing", "crossings")}, perfect is {journey.muddle.perfect_count}"
      </span>
    </p>
    <p id="lying">
      if journey.muddle.lying_in(journey.here) is some(keepsake) {
        <Vignette keepsake={keepsake} is_returned={journey.muddle.is_tidy(journey.here)}/>
      }
      "{what_lies_in(journey.muddle, journey.here)}."
    </p>
    <p id="held">
      if journey.muddle.held is some(keepsake) {
        <Vignette keepsake={keepsake}/>
        "You hold {with_garden(keepsake)}."
      } else {
        "Your hands are empty."
      }
    </p>
    // It keeps the focus while it's off.
    <button
      id="swap"
      class="primary"
      aria-disabled={not wanderer.can_swap}
      on.click={if is_first_click(event) { wanderer.swap() }}
    >
      {swap_title(journey.muddle, journey.here)}
    </button>
    <p id="swapped" class="sr-only" role="status">{journey.announcement}</p>
  </section>
}
