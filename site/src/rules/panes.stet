// Divides the picture among the worlds that show in it, like the panes of a stained glass window.
//
// Each row of the picture is cut wherever a rim passes, and each piece goes to the world that's
// reached by walking its line of sight. The rims are drawn on top, and cover the stepped edges.
import ./camera { Camera }
import ./hoops
import ./worlds { Hoop, World }

pub const row_height = 2.0

pub data Rect { left: F64, top: F64, right: F64, bottom: F64 }

pub fn Rect.area(self) -> F64 { (@right - @left) * (@bottom - @top) }

pub fn Rect.is_near(self, x: F64, y: F64, margin: F64) -> Bool {
  @left - margin < x < @right + margin and @top - margin < y < @bottom + margin
}

// All of the picture that one world gets. The strips' edges are on whole pixels.
pub data Pane { world: World, strips: List<Rect>, bounds: Rect }

pub fn divide(camera: Camera, here: World) -> List<Pane> {
  var panes = Map<World, Pane>()
  var top = 0.0
  while top < camera.height {
    middle = top + row_height / 2.0
    var left = 0.0
    for right in cuts(camera, middle) {
      if right == left { continue }
      world = here.follow(hoops.sight(camera.eye, camera.ray((left + right) / 2.0, middle)))
      strip = Rect { left, top, right, bottom: top + row_height }
      panes.get_or_insert(world, Pane { world, strips: [], bounds: strip }).add(strip)
      left = right
    }

    top += row_height
  }

  panes.values()
}

fn Pane.add(edit self, strip: Rect) {
  @bounds.left = min(@bounds.left, strip.left)
  @bounds.right = max(@bounds.right, strip.right)
  @bounds.bottom = strip.bottom
  if @strips.last() is some(last) and last.top == strip.top and last.right == strip.left {
    @strips[@strips.size - 1].right = strip.right
  } else {
    @strips.push(strip)
  }
}

// Where each piece of a row ends, from left to right.
fn cuts(camera: Camera, y: F64) -> List<F64> {
  var found: List<F64> = [camera.width]
  for hoop in Hoop.all {
    for x in edges(camera, hoop, y) {
      if 0.0 < x < camera.width { found.push(x.round()) }
    }
  }

  found.sorted()
}

// Where a row may go in or out of a hoop. An edge that the row doesn't have is NaN or infinite.
fn edges(camera: Camera, hoop: Hoop, y: F64) -> [F64; 3] {
  eye = hoops.local(hoop, camera.eye.minus(hoops.center))
  first = hit(eye, hoops.local(hoop, camera.ray(0.0, y)))
  step = hit(eye, hoops.local(hoop, camera.right.times(1.0 / camera.focal_length)))

  // Pixel x hits the plane at `first + x * step`, so the rim is where a quadratic in x is zero.
  (a, half_b, c) = (rim_form(step, step), rim_form(first, step), rim_form(first, first))
  q = -(half_b + (half_b * half_b - a * c).sqrt().copysign(half_b))

  // The third is where the row looks along the plane, which is the edge from inside an opening.
  [q / a, c / q, -first.out / step.out]
}

// Where a ray hits a hoop's plane, before `along` and `across` are divided by `out`.
fn hit(eye: hoops.Local, ray: hoops.Local) -> hoops.Local {
  hoops.Local {
    along: eye.along * ray.out - eye.out * ray.along,
    across: eye.across * ray.out - eye.out * ray.across,
    out: ray.out,
  }
}

fn rim_form(a: hoops.Local, b: hoops.Local) -> F64 {
  a.along * b.along + a.across * b.across - a.out * b.out
}
