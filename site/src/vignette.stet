// A small drawing of one keepsake, for the notebook.
import browser
import ./art/picture
import ./rules/keepsakes { Keepsake }
import ./still

// The key gives each drawing a blank canvas of its own.
pub view Vignette(keepsake: Keepsake, is_returned: Bool = false) {
  <canvas
    key={(keepsake, is_returned)}
    width="132"
    height="132"
    aria-hidden="true"
    on.mount={await paint(element, keepsake, is_returned)}
  ></canvas>
}

fn paint(canvas: HTMLCanvasElement, keepsake: Keepsake, is_returned: Bool) {
  size = F64(canvas.width)
  await still.keep_painted(canvas, pen => picture.paint_keepsake(pen, keepsake, is_returned, size))
}
