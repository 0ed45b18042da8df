// Keeps a small picture on its canvas, which the browser may wipe when it resets its graphics.
import browser
import ./journey

// Every crossing and every swap changes this.
live progress = (journey.book.crossing_count, journey.muddle.held)

pub fn keep_painted(canvas: HTMLCanvasElement, paint: fn(CanvasRenderingContext2D)) {
  pen = canvas.get_context("2d", will_read_frequently: true) else return
  loop {
    paint(pen)
    await race(() => { _ = await canvas.next_contextrestored() }, () => await find_blank(pen))
    pen.reset()
  }
}

// A browser may not say that it has wiped a canvas, so this looks at each crossing or swap. A
// drawing with a hole at its middle is taken for blank, and is just painted again.
fn find_blank(pen: CanvasRenderingContext2D) {
  loop {
    shown = @progress
    await until @progress != shown
    pixel = pen.get_image_data(pen.canvas.width / 2, pen.canvas.height / 2, 1, 1)
    if pixel.data.list().all(level => level == 0) { return }
  }
}
