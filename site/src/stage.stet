// The canvas, the loop that keeps it painted, and the pointer's gestures on it.
import browser
import extra/gestures
import widgets/toasts
import ./art/picture
import ./clicks { is_first_click }
import ./journey
import ./keys
import ./label { Label }
import ./lens { Pixel }
import ./names { name_of }
import ./resolution { Resolution }
import ./rules/camera { Camera }
import ./wanderer

// A hidden tab gets no frames, and shouldn't leap ahead when it's shown again.
const longest_frame_ms = 250.0

var pointers = gestures.Pointers()
var was_tap = false

// Whether the browser has reset its graphics since the last frame, which leaves the canvas black.
var is_wiped = false

fn animate(canvas: HTMLCanvasElement) {
  pen = canvas.get_context("2d", alpha: false) else return
  canvas.on_contextrestored(_ => @is_wiped = true)
  reduced_motion = window.match_media("(prefers-reduced-motion: reduce)")
  var quality = Resolution()
  var painted: picture.Scene? = none
  var last_frame = await Window.next_frame()
  loop {
    fit(canvas, quality)
    scene = picture.Scene {
      camera: Camera(wanderer.pose, F64(canvas.width), F64(canvas.height)),
      here: journey.here,
      muddle: journey.muddle,
      seconds: if reduced_motion.matches { 0.0 } else { last_frame / 1000.0 },
    }

    if painted != scene or @is_wiped { picture.paint(pen, scene) }
    painted = scene
    @is_wiped = false

    now = await Window.next_frame()
    seconds = min(now - last_frame, longest_frame_ms) / 1000.0
    wanderer.advance(seconds, if reduced_motion.matches { :cut } else { :smooth })
    if keys.is_any_held { label.follow(:keys_used) }
    quality.record_frame(now - last_frame)
    last_frame = now
  }
}

fn fit(canvas: HTMLCanvasElement, quality: Resolution) {
  (width, height) = (F64(max(canvas.client_width, 1)), F64(max(canvas.client_height, 1)))
  lens.resize((width, height))
  density = quality.density(width * height, window.device_pixel_ratio)
  (across, down) = ((width * density).to_int_clamped(1), (height * density).to_int_clamped(1))
  if canvas.width != across { canvas.width = across }
  if canvas.height != down { canvas.height = down }
}

// A press aims too, since the keyboard may have taken the label. A finger gets none.
fn press_pointer(event: PointerEvent) {
  label.follow(if event.touch { :finger_down } else { :mouse_at((event.x, event.y)) })
  @pointers.press(event)
}

fn move_pointer(event: PointerEvent) {
  if not event.touch { label.follow(:mouse_at((event.x, event.y))) }
  motion = @pointers.move(event) else return
  label.follow(:dragged)
  if motion.pointer_count > 1 {
    wanderer.walk(motion.scale.ln() * 14.0, 0.0)
  } else {
    wanderer.circle(motion.dx * 3.0 / min(event.width, event.height))
    wanderer.look(0.0, motion.dy / event.height)
  }
}

// The browser's menu takes the button's release. A finger's long press is canceled if it opens one.
fn open_menu(event: PointerEvent) {
  if not event.touch { @pointers = gestures.Pointers() }
}

fn click(event: PointerEvent) {
  if not (@was_tap and is_first_click(event)) { return }

  // The browser cuts a click's own position to whole pixels, which may be over an edge from the
  // label's.
  choose(label.at_mouse else (event.x, event.y))
}

fn press(event: KeyEvent) {
  if event.repeat { return }
  label.follow(:keys_used)
  choose(lens.middle)
}

// A click or a tap brings the focus too, but then the keyboard isn't aiming.
fn take_focus() {
  if document.query_selector("#garden:focus-visible") is not none { label.follow(:keys_used) }
}

fn choose(pixel: Pixel) {
  if lens.shows_pedestal(pixel) {
    wanderer.swap()
  } else if not wanderer.go_toward(lens.ray(pixel)) {
    toasts.show("There's no way there. Choose a view inside a hoop, or some open ground.")
  }
}

fn turn_wheel(event: PointerEvent) {
  event.prevent_default()
  wanderer.walk((-event.dy / 80.0).clamp(-2.0, 2.0), 0.0)
}

pub view Stage() {
  <canvas
    id="garden"
    class.inviting={label.is_inviting}
    role="button"
    tabindex="0"
    aria-label="Three linked hoops, seen from {name_of(journey.here)}. Enter or Space goes to what's in the middle."
    on.mount={await animate(element)}
    on.pointerdown={press_pointer(event)}
    on.pointermove={move_pointer(event)}
    on.pointerup={@was_tap = @pointers.lift(event)}
    on.click={click(event)}
    on.pointerleave={label.follow(:pointer_left)}
    on.pointercancel={@pointers.cancel(event)}
    on.contextmenu={open_menu(event)}
    on.focus={take_focus()}
    on.blur={label.follow(:focus_left)}
    on.keydown.enter={press(event)}
    on.keydown.space.prevent={press(event)}
    on.wheel={turn_wheel(event)}
  ></canvas>
  <Label/>
}
