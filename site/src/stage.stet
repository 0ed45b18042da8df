// The canvas, and the loop that keeps it painted.
import browser
import ./art/picture
import ./rules/camera { Camera, Pose }
import ./rules/space { Vec }

// On a large, sharp screen the canvas is coarser than the screen, so that frames stay quick.
const max_pixels = 2_400_000.0

fn animate(canvas: HTMLCanvasElement) {
  pen = canvas.get_context("2d") else return
  loop {
    _ = await Window.next_frame()
    fit(canvas)
    pose = Pose { eye: Vec.polar(3.3, 22.0, 1.7), heading: 0.16, tilt: 0.19 }
    picture.paint(pen, Camera(pose, F64(canvas.width), F64(canvas.height)), :home)
  }
}

fn fit(canvas: HTMLCanvasElement) {
  (width, height) = (F64(max(canvas.client_width, 1)), F64(max(canvas.client_height, 1)))
  density = min(window.device_pixel_ratio, (max_pixels / (width * height)).sqrt())
  (across, down) = ((width * density).to_int_clamped(1), (height * density).to_int_clamped(1))
  if canvas.width != across { canvas.width = across }
  if canvas.height != down { canvas.height = down }
}

pub view Stage() {
  <canvas
    id="garden"
    role="img"
    aria-label="Three linked hoops in a garden"
    on.mount={await animate(element)}
  ></canvas>
}
