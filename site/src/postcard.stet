// A small, still picture of one world.
import browser
import ./art/picture
import ./rules/worlds { World }

pub view Postcard(world: World) {
  <canvas
    class="postcard"
    width="176"
    height="128"
    aria-hidden="true"
    on.mount={paint(element, world)}
  ></canvas>
}

fn paint(canvas: HTMLCanvasElement, world: World) {
  pen = canvas.get_context("2d") else return
  picture.paint_postcard(pen, world, F64(canvas.width), F64(canvas.height))
}
