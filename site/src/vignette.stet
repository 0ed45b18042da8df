// A small drawing of one keepsake, for the notebook.
import browser
import ./art/picture
import ./rules/keepsakes { Keepsake }

// The key gives each drawing a blank canvas of its own.
pub view Vignette(keepsake: Keepsake, is_returned: Bool = false) {
  <canvas
    key={(keepsake, is_returned)}
    width="132"
    height="132"
    aria-hidden="true"
    on.mount={paint(element, keepsake, is_returned)}
  ></canvas>
}

fn paint(canvas: HTMLCanvasElement, keepsake: Keepsake, is_returned: Bool) {
  pen = canvas.get_context("2d") else return
  picture.paint_keepsake(pen, keepsake, is_returned, F64(canvas.width))
}
