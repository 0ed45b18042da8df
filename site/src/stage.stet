// The canvas, and the loop that keeps it painted.
import browser
import ./art/picture
import ./journey
import ./keys
import ./label { Label }
import ./lens
import ./names { name_of }
import ./resolution { Resolution }
import ./rules/camera { Camera }
import ./steering
import ./wanderer

// A hidden tab gets no frames, and shouldn't leap ahead when it's shown again.
const longest_frame_ms = 250.0

// Whether the browser has reset its graphics since the last frame, which leaves the canvas black.
var is_wiped = false

fn animate(canvas: HTMLCanvasElement) {
  pen = canvas.get_context("2d", alpha: false) else return
  canvas.on_contextrestored(_ => @is_wiped = true)
  reduced_motion = window.match_media("(prefers-reduced-motion: reduce)")
  var quality = Resolution()
  var painted: picture.Scene? = none
  var last_frame = await Window.next_frame()
  loop {
    fit(canvas, quality)
    scene = picture.Scene {
      camera: Camera(wanderer.pose, F64(canvas.width), F64(canvas.height)),
      here: journey.here,
      muddle: journey.muddle,
      seconds: if reduced_motion.matches { 0.0 } else { last_frame / 1000.0 },
    }

    if painted != scene or @is_wiped { picture.paint(pen, scene) }
    painted = scene
    @is_wiped = false

    now = await Window.next_frame()
    seconds = min(now - last_frame, longest_frame_ms) / 1000.0
    wanderer.advance(seconds, if reduced_motion.matches { :cut } else { :smooth })
    if keys.is_any_held { label.follow(:keys_used) }
    quality.record_frame(now - last_frame)
    last_frame = now
  }
}

fn fit(canvas: HTMLCanvasElement, quality: Resolution) {
  (width, height) = (F64(max(canvas.client_width, 1)), F64(max(canvas.client_height, 1)))
  lens.resize((width, height))
  density = quality.density(width * height, window.device_pixel_ratio)
  (across, down) = ((width * density).to_int_clamped(1), (height * density).to_int_clamped(1))
  if canvas.width != across { canvas.width = across }
  if canvas.height != down { canvas.height = down }
}

pub view Stage() {
  <canvas
    id="garden"
    class.inviting={label.is_inviting}
    role="button"
    tabindex="0"
    aria-label="Three linked hoops, seen from {name_of(journey.here)}. Enter or Space goes to what's in the middle."
    on.mount={await animate(element)}
    on.pointerdown={steering.press_pointer(event)}
    on.pointermove={steering.move_pointer(event)}
    on.pointerup={steering.lift_pointer(event)}
    on.click={steering.click(event)}
    on.pointerleave={label.follow(:pointer_left)}
    on.pointercancel={steering.cancel_pointer(event)}
    on.contextmenu={steering.open_menu(event)}
    on.focus={steering.take_focus()}
    on.blur={label.follow(:focus_left)}
    on.keydown.enter={steering.press_key(event)}
    on.keydown.space.prevent={steering.press_key(event)}
    on.wheel={steering.turn_wheel(event)}
  ></canvas>
  <Label/>
}
