// Paints a whole frame: each world in its own pane, and then the hoops.
import browser
import ../rules/camera { Camera }
import ../rules/panes { Pane }
import ../rules/worlds { World }
import ./ground
import ./palettes { palette_of }
import ./rims
import ./scenery { Cutouts }
import ./sky

var cutouts = Cutouts()

// `seconds` drives the wind and the weather.
pub fn paint(pen: CanvasRenderingContext2D, camera: Camera, here: World, seconds: F64) {
  paint_panes(pen, camera, panes.divide(camera, here), seconds)
  rims.paint(pen, camera)
}

fn paint_panes(pen: CanvasRenderingContext2D, camera: Camera, shown: [Pane], seconds: F64) {
  plan = ground.Plan(camera)
  seen = scenery.sightings(camera, seconds)
  for pane in shown {
    pen.save()
    clip_to(pen, pane)
    if pane.bounds.top <= camera.horizon { sky.paint(pen, camera, pane) }
    if pane.bounds.bottom > camera.horizon {
      ground.paint(pen, camera, plan, palette_of(pane.world))
    }

    @cutouts.paint(pen, pane, seen)
    pen.restore()
  }
}

fn clip_to(pen: CanvasRenderingContext2D, pane: Pane) {
  pen.begin_path()
  for strip in pane.strips {
    pen.rect(strip.left, strip.top, strip.right - strip.left, strip.bottom - strip.top)
  }

  pen.clip()
}
