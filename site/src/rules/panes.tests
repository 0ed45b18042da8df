import random { Rng }
import ./camera { Pose }
import ./places { anywhere, between }
import ./space { Vec }

fn camera_at(edit rng: Rng, eye: Vec) -> Camera {
  heading = hoops.center.minus(eye).bearing() + between(edit rng, -0.8, 0.8)
  Camera(Pose { eye, heading, tilt: between(edit rng, -0.3, 0.6) }, 300.0, 200.0)
}

fn shown_at(panes: [Pane], x: F64, y: F64) -> List<World> {
  panes.flat_map(pane => pane.strips.filter(it => it.is_near(x, y, 0.0)).map(_ => pane.world))
}

test "each pixel goes to one world, which is the one down its line of sight" (
  seed: u32,
  here: World,
) {
  var rng = random.new(seed)

  // The second eye is a hair's breadth from stepping through an opening.
  in_opening = hoops.point_in(:gold, between(edit rng, -0.9, 0.9), 0.2).plus(Vec(0.0, 0.0, 1e-7))
  for eye in [anywhere(edit rng, 20.0), in_opening] {
    camera = camera_at(edit rng, eye)
    panes = divide(camera, here)
    for _ in 0..60 {
      (x, y) = (F64(rng.below(300)) + 0.5, F64(rng.below(100)) * 2.0 + 1.0)
      expect shown_at(panes, x, y) == [here.follow(hoops.sight(eye, camera.ray(x, y)))]
    }
  }
}

// Whether a line of sight passes within a pixel and a half of a rim, measured with no help from
// `edges`.
fn grazes_rim(camera: Camera, x: F64, y: F64) -> Bool {
  direction = camera.ray(x, y).unit()
  var distance = 0.0
  while distance < 60.0 {
    point = camera.eye.plus(direction.times(distance))
    gap = hoops.room_at(point)
    if gap < 1.5 * distance / camera.focal_length + 0.002 { return true }
    distance += gap / 2.0
  }

  false
}

test "two worlds only meet along a rim" (seed: u32, here: World) {
  var rng = random.new(seed)
  eye = anywhere(edit rng, 20.0)
  camera = camera_at(edit rng, eye)
  strips = divide(camera, here).flat_map(pane => pane.strips.filter(it => it.left > 0.0))
  for strip in rng.sample(strips, 40) { expect grazes_rim(camera, strip.left, strip.top + 1.0) }
}

test "a point on a pixel's line of sight is drawn at that pixel" (seed: u32) {
  var rng = random.new(seed)
  eye = anywhere(edit rng, 20.0)
  camera = camera_at(edit rng, eye)
  spot = camera.project(eye.plus(camera.ray(40.0, 170.0).times(7.0)))
  expect spot.x.is_near(40.0, 1e-6) and spot.y.is_near(170.0, 1e-6)
}
