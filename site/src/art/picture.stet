// Paints a whole frame: each world in its own pane, and then the hoops.
import browser
import ../rules/camera { Camera }
import ../rules/panes { Pane }
import ../rules/worlds { World }
import ./ground
import ./palettes { palette_of }
import ./rims
import ./sky

pub fn paint(pen: CanvasRenderingContext2D, camera: Camera, here: World) {
  plan = ground.Plan(camera)
  for pane in panes.divide(camera, here) {
    pen.save()
    clip_to(pen, pane)
    paint_world(pen, camera, pane, plan)
    pen.restore()
  }

  rims.paint(pen, camera)
}

fn clip_to(pen: CanvasRenderingContext2D, pane: Pane) {
  pen.begin_path()
  for strip in pane.strips {
    pen.rect(strip.left, strip.top, strip.right - strip.left, strip.bottom - strip.top)
  }

  pen.clip()
}

fn paint_world(pen: CanvasRenderingContext2D, camera: Camera, pane: Pane, plan: ground.Plan) {
  if pane.bounds.top <= camera.horizon { sky.paint(pen, camera, pane) }
  if pane.bounds.bottom > camera.horizon { ground.paint(pen, camera, plan, palette_of(pane.world)) }
}
