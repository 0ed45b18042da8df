// A small, still picture of one world.
import browser
import ./art/picture
import ./rules/worlds { World }
import ./still

pub view Postcard(world: World) {
  <canvas
    class="postcard"
    width="176"
    height="128"
    aria-hidden="true"
    on.mount={await paint(element, world)}
  ></canvas>
}

fn paint(canvas: HTMLCanvasElement, world: World) {
  (width, height) = (F64(canvas.width), F64(canvas.height))
  await still.keep_painted(canvas, pen => picture.paint_postcard(pen, world, width, height))
}
