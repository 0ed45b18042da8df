// Paints the hoops themselves, which are the same in every world.
import browser
import math { pi }
import ../rules/camera { Camera, Spot }
import ../rules/hoops { rim_radius }
import ../rules/space { Vec }
import ../rules/worlds { Hoop }
import ./color { Color, css, mix }

const links_per_hoop = 160

// A short straight piece of a rim. Painting these from far to near weaves the hoops together.
data Link { from: Vec, to: Vec, light: Text, body: Text, shade: Text }

table color_of(hoop: Hoop) -> Color {
  :gold  => 0xf2b32c
  :ruby  => 0xdd3350
  :azure => 0x2f7ff0
}

const links = Hoop.all.flat_map(links_of)

fn links_of(hoop: Hoop) -> List<Link> {
  points = hoops.rim(hoop, links_per_hoop)
  body = color_of(hoop)
  List.filled_by(links_per_hoop, i => Link {
    from: points[i],
    to: points[(i + 1) % links_per_hoop],
    light: css(mix(body, 0xfffbee, 0.7)),
    body: css(body),
    shade: css(mix(body, 0x1c0c20, 0.6)),
  })
}

pub fn paint(pen: CanvasRenderingContext2D, camera: Camera) {
  order = List.filled_by(links.size, i => (-camera.eye.distance(links[i].from), i))
  for (_, i) in order.sorted_by(it => it.0) { paint_link(pen, camera, links[i]) }
}

fn paint_link(pen: CanvasRenderingContext2D, camera: Camera, link: Link) {
  [from, to, ..] = camera.project_polygon([link.from, link.to]) else return
  across = (to.y - from.y).atan2(to.x - from.x) + pi / 2.0
  pen.fill_style = shine(pen, link, from, to, across)

  // A link's ends look rounder the more that it points at the eye.
  roundness =
    max(link.to.minus(link.from).unit().dot(link.from.minus(camera.eye).unit()).powi(4), 0.2)
  pen.begin_path()
  for (end, angle) in [(from, across), (to, across + pi)] {
    radius = end.scale * rim_radius
    pen.ellipse(end.x, end.y, radius, radius * roundness, angle, 0, pi)
  }

  pen.fill()
}

// The shading across a link. Its highlight leans toward a light at the upper left.
fn shine(
  pen: CanvasRenderingContext2D,
  link: Link,
  from: Spot,
  to: Spot,
  across: F64,
) -> CanvasGradient {
  radius = (from.scale + to.scale) / 2.0 * rim_radius
  (dx, dy) = (across.cos(), across.sin())
  highlight = 0.5 - 0.1 * dx - 0.16 * dy
  gradient = pen.create_linear_gradient(
    from.x - dx * radius,
    from.y - dy * radius,
    from.x + dx * radius,
    from.y + dy * radius,
  )
  gradient.add_color_stop(0, link.shade)
  gradient.add_color_stop(highlight - 0.2, link.body)
  gradient.add_color_stop(highlight, link.light)
  gradient.add_color_stop(highlight + 0.2, link.body)
  gradient.add_color_stop(1, link.shade)
  gradient
}
