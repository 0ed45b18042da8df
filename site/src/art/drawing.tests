// Reads an outline back as polygons, so that a test can say which points it covers.

// The polygons of an SVG path, or none if it has a command that this doesn't know.
pub fn polygons_of(outline: Str) -> List<List<Point>>? {
  var spaced = ""
  for letter in outline.chars {
    spaced.add(if letter is 'A'..='Z' | 'a'..='z' { "|{letter} " } else { "{letter}" })
  }

  var polygons = List<List<Point>>(), pen = (0.0, 0.0)
  for command in spaced.split('|') {
    if command.is_empty() { continue }
    numbers = command[1..].words().list().map(it => it.to_float() else panic("{command}"))
    if command[0] == 'M' { polygons.push([]) }
    points = try points_after(pen, command[0], numbers)
    pen = points.last() else pen
    polygons[polygons.size - 1].extend(points)
  }

  polygons
}

fn points_after(pen: Point, command: u8, numbers: [F64]) -> List<Point>? {
  shares = List.filled_by(12, i => F64(i + 1) / 12.0)
  match (command, numbers) {
    ('Z', []) => []
    ('M' | 'L', [x, y]) => [(x, y)]
    ('H', [x]) => [(x, pen.1)]
    ('V', [y]) => [(pen.0, y)]
    ('Q' | 'C', _) =>
      shares.map(t => on_curve([pen] + numbers.chunks(2).list().map(it => (it[0], it[1])), t))
    // The only arcs that it knows are the halves of an oval. If rounding has left one's radius more
    // than half of its width, it's a good deal flatter than a half.
    ('A', [wide, tall, _, _, _, x, y]) if y == pen.1 => shares.map(t => {
      half = (x - pen.0) / 2.0
      scale = max(half.abs() / wide, 1.0).copysign(half)
      end = min(half.abs() / wide, 1.0).asin()
      angle = end * (2.0 * t - 1.0)
      (x - half + scale * wide * angle.sin(), y - scale * tall * (angle.cos() - end.cos()))
    })
    else => none
  }
}

fn on_curve(controls: [Point], t: F64) -> Point {
  if controls.size == 1 { return controls[0] }
  (a, b) = (on_curve(controls[..controls.size - 1], t), on_curve(controls[1..], t))
  (a.0 + (b.0 - a.0) * t, a.1 + (b.1 - a.1) * t)
}

// Whether a canvas that filled these polygons would cover a point.
pub fn fills(polygons: [List<Point>], point: Point) -> Bool {
  (x, y) = point
  var winding = 0
  for polygon in polygons {
    for i, a in polygon {
      b = polygon[(i + 1) % polygon.size]
      if (a.1 <= y) != (b.1 <= y) and x < a.0 + (b.0 - a.0) * (y - a.1) / (b.1 - a.1) {
        winding += if a.1 <= y { 1 } else { -1 }
      }
    }
  }

  winding != 0
}

test "shapes that overlap in a layer fill all of both" {
  var sketch = Drawing(0)
  sketch.ink(:body)
  sketch.oval((0.0, 10.0), 8.0, 4.0)
  sketch.limb((0.0, 0.0), (0.0, 30.0), 1.0, 1.0)
  sketch.leaf((0.0, 10.0), tau / 4.0, 20.0, 3.0)
  polygons = polygons_of(sketch.layers[0].outline) else panic("these are the usual shapes")
  for point in [(0.5, 10.5), (-7.0, 10.5), (5.0, 10.5), (0.0, 29.0), (14.0, 11.0)] {
    expect fills(polygons, point)
  }

  for point in [(-7.0, 13.0), (2.0, 20.0), (14.0, 13.0)] { expect not fills(polygons, point) }
}
