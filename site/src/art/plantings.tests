test "every drawing of every world is made of real numbers, and fits a small print" {
  for world in World.all {
    for role in Role.all {
      var sketch = Drawing(0)
      species_of(world, role).draw(edit sketch)
      expect sketch.layers.all(it => it.outline.starts_with("M") and not it.outline.contains("NaN"))
      expect sketch.extent.side < 130.0 and sketch.extent.top < 160.0
    }
  }
}
