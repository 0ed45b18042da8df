// The label over the picture, which says what a click or a key would do there.
import ./chips { Chips }
import ./journey
import ./keys
import ./lens { Pixel }
import ./names { name_of, swap_title, what_lies_in }
import ./wanderer

// Nearer than this many pixels to the picture's top, the label hangs below its point.
const room_above = 90.0

// Whom the label follows.
type Aim = nobody | keyboard | mouse(Pixel)

// What may change that.
pub type Cue = mouse_at(Pixel) | keys_used | finger_down | dragged | pointer_left | focus_left

var aim = Aim.nobody

// It follows the mouse or the keyboard, whichever was used last, and never a finger or a drag.
pub fn follow(cue: Cue) {
  @aim = match cue {
    :mouse_at(pixel) => :mouse(pixel)
    :keys_used => :keyboard
    :finger_down | :dragged | :pointer_left => :nobody
    :focus_left => if @aim == :keyboard { :nobody } else { @aim }
  }
}

pub live at_mouse: Pixel? = if @aim is :mouse(pixel) { pixel } else { none }

live aimed_at: Pixel? = match @aim {
  :nobody => none
  :keyboard => if keys.is_held(:forward) { lens.level_ahead } else { lens.middle }
  :mouse(pixel) => pixel
}

live in_sight = if @aimed_at is some(pixel) { lens.openings_at(pixel) } else { [] }

live is_aimed_at_pedestal = @aimed_at is some(pixel) and lens.shows_pedestal(pixel)

// Whether it's aimed at a swap that can be made, or at a view.
pub live is_inviting = if @is_aimed_at_pedestal {
  wanderer.can_swap
} else {
  not @in_sight.is_empty()
}

pub view Label() {
  if @aimed_at is some((x, y)) and not wanderer.is_gliding {
    if @is_aimed_at_pedestal {
      if wanderer.is_at_rest { <Slip x={x} y={y}><PedestalWords/></Slip> }
    } else if not @in_sight.is_empty() {
      <Slip x={x} y={y}><SightWords/></Slip>
    }
  }
}

view Slip(x: F64, y: F64, children: view()) {
  <div
    class="sight slip"
    class.below={y < room_above}
    style.--room-left="{x}px"
    style.--room-right="{lens.width - x}px"
    style.top="{y}px"
  >
    children()
  </div>
}

view PedestalWords() {
  <strong>
    if wanderer.can_swap {
      {swap_title(journey.muddle, journey.here)}
    } else {
      {what_lies_in(journey.muddle, journey.here)}
    }
  </strong>
}

view SightWords() {
  live world = journey.here.follow(@in_sight)

  <p>
    <strong>{name_of(@world)}</strong>
    if not journey.book.has_visited(@world) { <em>" not yet visited"</em> }
  </p>
  <Chips openings={@in_sight}/>
}
