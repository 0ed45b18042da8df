// The canvas, the loop that keeps it painted, and the pointer's gestures on it.
import browser
import extra/gestures
import ./art/picture
import ./journey
import ./names { name_of }
import ./rules/camera { Camera }
import ./wanderer

// On a large, sharp screen the canvas is coarser than the screen, so that frames stay quick.
const max_pixels = 2_400_000.0

// A hidden tab gets no frames, and shouldn't leap ahead when it's shown again.
const longest_frame_ms = 250.0

var pointers = gestures.Pointers()

fn animate(canvas: HTMLCanvasElement) {
  pen = canvas.get_context("2d") else return
  var last_frame = await Window.next_frame()
  loop {
    fit(canvas)
    picture.paint(pen, Camera(wanderer.pose, F64(canvas.width), F64(canvas.height)), journey.here)
    now = await Window.next_frame()
    wanderer.advance(min(now - last_frame, longest_frame_ms) / 1000.0)
    last_frame = now
  }
}

fn fit(canvas: HTMLCanvasElement) {
  (width, height) = (F64(max(canvas.client_width, 1)), F64(max(canvas.client_height, 1)))
  density = min(window.device_pixel_ratio, (max_pixels / (width * height)).sqrt())
  (across, down) = ((width * density).to_int_clamped(1), (height * density).to_int_clamped(1))
  if canvas.width != across { canvas.width = across }
  if canvas.height != down { canvas.height = down }
}

fn move_pointer(event: PointerEvent) {
  motion = @pointers.move(event) else return
  if motion.pointer_count > 1 {
    wanderer.walk(motion.scale.ln() * 14.0, 0.0)
  } else {
    wanderer.circle(motion.dx * 3.0 / min(event.width, event.height))
    wanderer.look(0.0, motion.dy / event.height)
  }
}

fn turn_wheel(event: PointerEvent) {
  event.prevent_default()
  wanderer.walk((-event.dy / 80.0).clamp(-2.0, 2.0), 0.0)
}

pub view Stage() {
  <canvas
    id="garden"
    role="img"
    aria-label="Three linked hoops, seen from {name_of(journey.here)}"
    on.mount={await animate(element)}
    on.pointerdown={@pointers.press(event)}
    on.pointermove={move_pointer(event)}
    on.pointerup={@pointers.lift(event)}
    on.pointercancel={@pointers.cancel(event)}
    on.wheel={turn_wheel(event)}
  ></canvas>
}
