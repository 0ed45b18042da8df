// A flat picture of one plant or thing, like a stack of paper cutouts. It's about 100 units tall,
// with y upward and its foot at zero. It names inks and not colors, so each world can tint it.
import math { tau }
import random { Rng }

// A halo is the accent color, but nearly clear.
pub type Ink = stem | shade | body | light | accent | halo

pub type Point = (F64, F64)

// `outline` is an SVG path.
pub data Layer { ink: Ink, outline: Text }

// How far a drawing reaches to either side, down and up.
pub data Extent { side: F64, bottom: F64, top: F64 }

pub type Drawing { pub readonly layers: List<Layer>, pub readonly extent: Extent, rng: Rng }

pub fn Drawing.new(seed: Int) -> Drawing {
  Drawing {
    layers: [],
    extent: Extent { side: 30.0, bottom: -3.0, top: 110.0 },
    rng: random.new(seed),
  }
}

// A number between two others, so that no two drawings of a plant are the same.
pub fn Drawing.vary(edit self, low: F64, high: F64) -> F64 { low + (high - low) * @rng.float() }

// Points scattered over an oval.
pub fn Drawing.scatter(edit self, count: Int, center: Point, wide: F64, tall: F64) -> List<Point> {
  List.filled_by(count, i => {
    // A sunflower's spiral fills the oval evenly.
    (x, y) =
      toward((0.0, 0.0), F64(i) * 2.4 + @vary(0.0, 0.9), ((F64(i) + 0.5) / F64(count)).sqrt())
    (center.0 + x * wide, center.1 + y * tall)
  })
}

// An angle is in radians, clockwise from straight up.
pub fn toward(from: Point, angle: F64, length: F64) -> Point {
  (from.0 + angle.sin() * length, from.1 + angle.cos() * length)
}

// Starts a new layer, on top of the others.
pub fn Drawing.ink(edit self, ink: Ink) { @layers.push(Layer { ink, outline: "" }) }

// Shapes that overlap in one layer have to go round counterclockwise, or they cut holes. If the
// outline reaches beyond the rest of the drawing, call `make_room` for it.
pub fn Drawing.path(edit self, outline: Str) { @layers[@layers.size - 1].outline.add(outline) }

pub fn Drawing.make_room(edit self, center: Point, wide: F64 = 0.0, tall: F64 = 0.0) {
  margin = 3.0
  @extent.side = max(@extent.side, center.0.abs() + wide + margin)
  @extent.bottom = min(@extent.bottom, center.1 - tall - margin)
  @extent.top = max(@extent.top, center.1 + tall + margin)
}

fn text(point: Point) -> Text { "{point.0.to_fixed(1)} {point.1.to_fixed(1)}" }

pub fn Drawing.polygon(edit self, corners: [Point]) {
  for corner in corners { @make_room(corner) }
  @path("M{corners.map(text).join("L")}Z")
}

pub fn Drawing.oval(edit self, center: Point, wide: F64, tall: F64) {
  (left, right) = (text((center.0 - wide, center.1)), text((center.0 + wide, center.1)))
  radii = text((wide, tall))
  @make_room(center, wide: wide, tall: tall)
  @path("M{left}A{radii} 0 0 1 {right}A{radii} 0 0 1 {left}Z")
}

pub fn Drawing.disc(edit self, center: Point, radius: F64) { @oval(center, radius, radius) }

// Discs of about one size, scattered over an oval.
pub fn Drawing.blobs(edit self, count: Int, center: Point, wide: F64, tall: F64, radius: F64) {
  for point in @scatter(count, center, wide, tall) { @disc(point, radius * @vary(0.7, 1.2)) }
}

// A line that tapers from one thickness to another.
pub fn Drawing.limb(edit self, from: Point, to: Point, thick: F64, thin: F64) {
  side = (to.0 - from.0).atan2(to.1 - from.1) + tau / 4.0
  @polygon([
    toward(from, side, thick),
    toward(to, side, thin),
    toward(to, side, -thin),
    toward(from, side, -thick),
  ])
}

// A pointed leaf that sets out at `angle`, and whose tip curls on by `curl`.
pub fn Drawing.leaf(edit self, from: Point, angle: F64, length: F64, width: F64, curl: F64 = 0.0) {
  middle = toward(from, angle, length * 0.6)
  side = angle + curl + tau / 4.0
  (right, left) = (text(toward(middle, side, width)), text(toward(middle, side, -width)))
  tip = toward(from, angle + curl, length)
  for point in [from, middle, tip] { @make_room(point) }
  @path("M{text(from)}Q{right} {text(tip)}Q{left} {text(from)}Z")
}

// Lights, each in a soft glow.
pub fn Drawing.lamps(edit self, centers: [Point], radius: F64) {
  for reach in [3.0, 1.9] {
    @ink(:halo)
    for center in centers { @disc(center, radius * reach) }
  }

  @ink(:accent)
  for center in centers { @oval(center, radius, radius * 1.2) }
}
