// Paints the ground. Every world has the same paths and beds, so it's plainly the same spot.
import browser
import math { tau }
import ../rules/camera { Camera }
import ../rules/hoops
import ../rules/space { Vec }
import ../rules/worlds { Hoop }
import ./color { css, mix }
import ./palettes { Palette }

type Polygon = List<Vec>

// The ground's shapes as one camera sees them, for all the worlds to share.
pub type Plan { stripes: Path2D, beds: Path2D, paths: Path2D, shadows: Path2D }

// The middles of the flower beds, which lie between the paths.
pub const bed_centers = List.filled_by(6, i => Vec.polar((F64(i) + 0.5) * tau / 6.0, 13.5, 0.0))
  + List.filled_by(12, i => Vec.polar((F64(i) + 0.5) * tau / 12.0, 28.0, 0.0))

pub const bed_radius = 2.6

const beds = bed_centers.map(center => arc(bed_radius, 0.0, tau, 20).map(it => it.plus(center)))

const stripes =
  List.filled_by(9, i => ring(9.0 + F64(i) * 3.6, 10.8 + F64(i) * 3.6)).flat_map(it => it)

const paths = ring(0.0, 2.2) + ring(6.4, 8.0) + ring(20.6, 23.0) + List.filled_by(6, spoke)
const shadows = Hoop.all.flat_map(shadow_of)

fn arc(radius: F64, from: F64, to: F64, steps: Int) -> Polygon {
  List.filled_by(steps + 1, i => Vec.polar(from + (to - from) * F64(i) / F64(steps), radius, 0.0))
}

fn ring(inner: F64, outer: F64) -> List<Polygon> {
  [arc(outer, 0.0, tau, 48) + arc(inner, tau, 0.0, 48)]
}

fn spoke(number: Int) -> Polygon {
  bearing = F64(number) * tau / 6.0
  side = Vec.polar(bearing + tau / 4.0, 0.9, 0.0)
  (near, far) = (Vec.polar(bearing, 7.0, 0.0), Vec.polar(bearing, 52.0, 0.0))
  [near.minus(side), far.minus(side), far.plus(side), near.plus(side)]
}

// The shadow falls straight down, so it meets the hoop where the hoop meets the ground.
fn shadow_of(hoop: Hoop) -> List<Polygon> {
  points = hoops.rim(hoop, 48).map(it => Vec { ..it, z: 0.0 })
  closed = points + [points[0]]
  [closed.map(it => it.times(1.04)) + closed.reversed().map(it => it.times(0.96))]
}

pub fn Plan.new(camera: Camera) -> Plan {
  Plan {
    stripes: outline(camera, stripes),
    beds: outline(camera, beds),
    paths: outline(camera, paths),
    shadows: outline(camera, shadows),
  }
}

fn outline(camera: Camera, polygons: [Polygon]) -> Path2D {
  path = Path2D()
  for polygon in polygons {
    for i, spot in camera.project_polygon(polygon) {
      if i == 0 { path.move_to(spot.x, spot.y) } else { path.line_to(spot.x, spot.y) }
    }
  }

  path
}

pub fn paint(pen: CanvasRenderingContext2D, camera: Camera, plan: Plan, palette: Palette) {
  pen.fill_style = css(palette.ground)
  pen.fill_rect(0, camera.horizon, camera.width, camera.height - camera.horizon)
  pen.fill_style = css(mix(palette.ground, palette.beds, 0.3))
  pen.fill(plan.stripes)
  pen.fill_style = css(palette.beds)
  pen.fill(plan.beds)
  pen.fill_style = css(palette.paths)
  pen.fill(plan.paths)
  pen.fill_style = css(0x101838, opacity: 0.18)
  pen.fill(plan.shadows)

  // Haze begins thirty meters away.
  haze_height = camera.eye.z * camera.focal_length / 30.0
  haze = pen.create_linear_gradient(0, camera.horizon, 0, camera.horizon + haze_height)
  far = mix(palette.hills, palette.horizon, 0.3)
  haze.add_color_stop(0, css(far, opacity: 0.9))
  haze.add_color_stop(1, css(far, opacity: 0.0))
  pen.fill_style = haze
  pen.fill_rect(0, camera.horizon, camera.width, haze_height)
}
