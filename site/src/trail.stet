// The slip at the foot of the picture: the crossings so far, and those to come.
import ./chips { Chips }
import ./clicks { is_first_click }
import ./journey
import ./wanderer

const most_chips = 6

pub view Trail() {
  live trail = journey.book.trail
  live skipped = max(@trail.size - most_chips, 0)

  <div class="trail slip" tabindex="-1">
    if not @trail.is_empty() {
      <div id="behind">
        <span>
          if @skipped > 0 { "{@skipped} earlier, then" } else { "From home" }
        </span>
        <Chips openings={@trail[@skipped..]}/>
      </div>
    }
    if not wanderer.ahead.is_empty() {
      <div id="ahead">
        <span>"Ahead"</span>
        <Chips openings={wanderer.ahead[..min(wanderer.ahead.size, 3)]}/>
        if wanderer.ahead.size > 3 { <span>"+{wanderer.ahead.size - 3}"</span> }
      </div>
      <button class="small" on.click={if is_first_click(event) { wanderer.stop() }}>
        "Stop"
      </button>
    } else if not @trail.is_empty() {
      <button
        class="small"
        on.click={if is_first_click(event) { wanderer.follow(journey.book.way_back()) }}
      >
        "Retrace my steps"
      </button>
    } else {
      <p><b>"Click or tap a view"</b> " to go there. " <b>"Drag"</b> " to circle the hoops."</p>
    }
  </div>
}
