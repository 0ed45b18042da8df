// Paints a whole frame: each world in its own pane, and then the hoops.
import browser
import ../rules/camera { Camera, Pose }
import ../rules/keepsakes { Keepsake }
import ../rules/muddle { Muddle }
import ../rules/panes { Pane }
import ../rules/space { Vec }
import ../rules/worlds { World }
import ./cutout { Cutout, Stance }
import ./ground
import ./palettes { palette_of }
import ./rims
import ./scenery { Cutouts }
import ./sky
import ./weather

var cutouts = Cutouts()

// `seconds` drives the wind and the weather.
pub data Scene { camera: Camera, here: World, muddle: Muddle, seconds: F64 }

pub fn paint(pen: CanvasRenderingContext2D, scene: Scene) {
  Scene { camera, here, muddle, seconds } = scene
  plan = ground.Plan(camera)
  seen = scenery.sightings(camera, seconds)
  beyond = seen.filter(it => not it.is_before_hoops)
  for number, pane in panes.divide(camera, here).sorted_by(it => -it.bounds.area()) {
    pen.save()

    // Clipping is slow, and the other panes will cover whatever the largest spills.
    if number > 0 { clip_to(pen, pane) }
    paint_land(pen, camera, pane, plan)
    @cutouts.paint(pen, pane, beyond, muddle)
    weather.paint(pen, camera, pane, seconds)
    pen.restore()
  }

  rims.paint(pen, camera)
  @cutouts.paint(pen, whole_picture(camera, here), seen.filter(it => it.is_before_hoops), muddle)
}

// A view up the path to the cottage, with the hoops and the pedestal behind the eye.
pub fn paint_postcard(pen: CanvasRenderingContext2D, world: World, width: F64, height: F64) {
  camera = Camera(Pose { eye: Vec.polar(1.0, 10.0, 3.0), heading: 1.05, tilt: 0.24 }, width, height)
  pane = whole_picture(camera, world)
  paint_land(pen, camera, pane, ground.Plan(camera))
  @cutouts.paint(pen, pane, scenery.sightings(camera, 0.0), Muddle.first())
}

// One keepsake on a clear square. A returned one is smaller, to leave room for its sunburst.
pub fn paint_keepsake(
  pen: CanvasRenderingContext2D,
  keepsake: Keepsake,
  is_returned: Bool,
  size: F64,
) {
  (foot, height) = if is_returned { (0.88, 0.65) } else { (0.95, 0.9) }
  stance = Stance { x: size / 2.0, y: foot * size, height: height * size, lean: 0.0 }
  square = panes.Rect { left: 0.0, top: 0.0, right: size, bottom: size }
  var (glory, drawing) = (Cutout(:home, :glory, 0), Cutout.of_keepsake(keepsake))
  if is_returned { glory.paint(pen, stance, square) }
  drawing.paint(pen, stance, square)
}

fn paint_land(pen: CanvasRenderingContext2D, camera: Camera, pane: Pane, plan: ground.Plan) {
  if pane.bounds.top <= camera.horizon { sky.paint(pen, camera, pane) }
  if pane.bounds.bottom > camera.horizon { ground.paint(pen, camera, plan, palette_of(pane.world)) }
}

fn whole_picture(camera: Camera, world: World) -> Pane {
  bounds = panes.Rect { left: 0.0, top: 0.0, right: camera.width, bottom: camera.height }
  Pane { world, strips: [bounds], bounds }
}

fn clip_to(pen: CanvasRenderingContext2D, pane: Pane) {
  pen.begin_path()
  for strip in pane.strips {
    pen.rect(strip.left, strip.top, strip.right - strip.left, strip.bottom - strip.top)
  }

  pen.clip()
}
