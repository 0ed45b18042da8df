// What the mouse, a finger, Enter and Space do on the picture. The held keys are in keys.stet.
import browser
import extra/gestures
import widgets/toasts
import ./clicks { is_first_click }
import ./label
import ./lens { Pixel }
import ./wanderer

// A pinch walks this many meters, times the logarithm of its spread. Twice as wide is about ten.
const pinch_meters = 14.0

// A drag as long as the picture's shorter side circles the hoops by this angle.
const drag_radians = 3.0

// The wheel walks a meter for this much scrolling, and only so far at one turn.
const wheel_pixels_per_meter = 80.0
const most_wheel_meters = 2.0

var pointers = gestures.Pointers()
var was_tap = false

// A press aims too, since the keyboard may have taken the label.
pub fn press_pointer(event: PointerEvent) {
  label.follow(if event.touch { :finger_down } else { :mouse_at((event.x, event.y)) })
  @pointers.press(event)
}

pub fn move_pointer(event: PointerEvent) {
  if not event.touch { label.follow(:mouse_at((event.x, event.y))) }
  motion = @pointers.move(event) else return
  label.follow(:dragged)
  if motion.pointer_count > 1 {
    wanderer.walk(motion.scale.ln() * pinch_meters, 0.0)
  } else {
    wanderer.circle(motion.dx * drag_radians / min(event.width, event.height))
    wanderer.look(0.0, motion.dy / event.height)
  }
}

pub fn lift_pointer(event: PointerEvent) { @was_tap = @pointers.lift(event) }

pub fn cancel_pointer(event: PointerEvent) { @pointers.cancel(event) }

// The browser's menu takes the button's release. A finger's long press is canceled if it opens one.
pub fn open_menu(event: PointerEvent) {
  if not event.touch { @pointers = gestures.Pointers() }
}

pub fn turn_wheel(event: PointerEvent) {
  event.prevent_default()
  meters = -event.dy / wheel_pixels_per_meter
  wanderer.walk(meters.clamp(-most_wheel_meters, most_wheel_meters), 0.0)
}

pub fn click(event: PointerEvent) {
  if not (@was_tap and is_first_click(event)) { return }

  // The browser cuts a click's own position to whole pixels, which may be over an edge from the
  // label's.
  choose(label.at_mouse else (event.x, event.y))
}

pub fn press_key(event: KeyEvent) {
  if event.repeat { return }
  label.follow(:keys_used)
  choose(lens.middle)
}

// A click or a tap brings the focus too, but then the keyboard isn't aiming.
pub fn take_focus() {
  if document.query_selector("#garden:focus-visible") is not none { label.follow(:keys_used) }
}

fn choose(pixel: Pixel) {
  if lens.shows_pedestal(pixel) {
    wanderer.swap()
  } else if not wanderer.go_toward(lens.ray(pixel)) {
    toasts.show("There's no way there. Choose a view inside a hoop, or some open ground.")
  }
}
