import ../rules/pedestal { reach_of }
import ./drawing { polygons_of }

fn sketch_of(keepsake: Keepsake) -> Drawing {
  var sketch = Drawing(0)
  species_of(keepsake).draw(edit sketch)
  sketch
}

test "each keepsake has a drawing of its own, which stands on the pedestal and fits its print" {
  outlines = Keepsake.all.map(it => sketch_of(it).layers.map(layer => layer.outline).join(""))
  expect Set.of(outlines).size == 16
  for keepsake in Keepsake.all {
    sketch = sketch_of(keepsake)
    shapes = sketch.layers.flat_map(it => polygons_of(it.outline) else panic("an odd shape"))
    points = shapes.flat_map(it => it)
    expect points.all(((x, y)) => x.abs() < sketch.extent.side and y < sketch.extent.top)

    // A click counts all over it, and not far beyond.
    (side, up) = reach_of(keepsake)
    expect points.all(((x, y)) => x.abs() <= side * 100.0 and y <= up * 100.0)
    expect points.any(((x, _)) => x.abs() > side * 100.0 - 9.0)
    expect points.any(((_, y)) => y > up * 100.0 - 6.0)
    expect points.all(((_, y)) => y > -3.0) and points.any(((_, y)) => y < 4.0)
  }
}
