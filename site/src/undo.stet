// The button that takes back a crossing.
import ./wanderer

// It keeps the focus while it's off. Quick presses all count, since a stray click takes three.
pub view Undo() {
  <button class="small" aria-disabled={not wanderer.can_take_back} on.click={wanderer.take_back()}>
    "Take it back"
  </button>
}
