// A drawing in one world's colors. Filling thousands of curved outlines for each frame is slow, so
// a cutout keeps prints of itself at a few sizes, and only the nearest are filled afresh.
import browser
import ../rules/keepsakes { Keepsake }
import ../rules/panes { Rect }
import ../rules/worlds { World }
import ./color { Color, css, mix }
import ./curios
import ./drawing { Drawing, Ink }
import ./layout { Role }
import ./palettes { palette_of }
import ./plantings { Species, species_of }

// In pixels to one of the drawing's units.
const print_scales = [0.12, 0.25, 0.5, 1.0, 2.0, 3.5]

pub type Cutout {
  layers: List<(Text, Path2D)>,
  size: F64,
  extent: drawing.Extent,
  is_penciled: Bool,
  prints: List<HTMLCanvasElement?>,
}

pub fn Cutout.new(world: World, role: Role, variant: Int) -> Cutout {
  species = species_of(world, role)
  haze = if role is :tree | :other_tree { 0.2 * F64(variant) } else { 0.0 }
  var inks = species.inks.map(ink => mix(ink, palette_of(world).horizon, haze))
  if species.blooms.get(variant) is some(bloom) { inks[Int(Ink.accent)] = bloom }
  cut_out(species, inks, variant, is_penciled: world == :paper)
}

// Its pencil line sets it off from whatever is behind it.
pub fn Cutout.of_keepsake(keepsake: Keepsake) -> Cutout {
  species = curios.species_of(keepsake)
  cut_out(species, species.inks, 0, is_penciled: true)
}

fn cut_out(species: Species, inks: [Color], variant: Int, is_penciled: Bool = false) -> Cutout {
  var sketch = Drawing(variant)
  species.draw(edit sketch)
  Cutout {
    layers: sketch.layers.map(layer => (ink_style(inks, layer.ink), Path2D(layer.outline))),
    size: species.size,
    extent: sketch.extent,
    is_penciled,
    prints: print_scales.map(_ => none),
  }
}

fn ink_style(inks: [Color], ink: Ink) -> Text {
  if ink == :halo { css(inks[Int(Ink.accent)], opacity: 0.16) } else { css(inks[Int(ink)]) }
}

// Where a cutout's foot is, how tall it is in pixels, and how far the wind bends it. With a
// negative height it's upside down.
pub data Stance { x: F64, y: F64, height: F64, lean: F64 }

// This leaves the pen transformed.
pub fn Cutout.paint(edit self, pen: CanvasRenderingContext2D, at: Stance, within: Rect) {
  unit = at.height * @size / 100.0
  if @layers.is_empty() or not @shows(at, unit, within) { return }
  pen.set_transform(unit.abs(), 0, at.lean * unit.abs(), -unit, at.x, at.y)
  if print_scales.find_where(scale => scale * 1.2 >= unit.abs()) is some(level) {
    if @prints[level] is none { @prints[level] = @print(print_scales[level]) }
    image = @prints[level] else return
    pen.draw_image(
      image,
      -@extent.side,
      @extent.bottom,
      2.0 * @extent.side,
      @extent.top - @extent.bottom,
    )
  } else {
    @fill(pen, unit.abs())
  }
}

fn Cutout.shows(self, at: Stance, unit: F64, within: Rect) -> Bool {
  side = @extent.side * unit.abs()
  (head, foot) = (at.y - @extent.top * unit, at.y - @extent.bottom * unit)
  within.left - side < at.x < within.right + side
    and min(head, foot) < within.bottom
    and max(head, foot) > within.top
}

fn Cutout.print(self, scale: F64) -> HTMLCanvasElement? {
  (width, height) = (2.0 * @extent.side, @extent.top - @extent.bottom)
  sheet = document.create_element("canvas")
  sheet.width = (width * scale).ceil()
  sheet.height = (height * scale).ceil()

  // This keeps the print in ordinary memory, where it survives the GPU being reset.
  pen = try sheet.get_context("2d", will_read_frequently: true)
  pen.scale(F64(sheet.width) / width, F64(sheet.height) / height)
  pen.translate(@extent.side, -@extent.bottom)
  @fill(pen, scale)
  sheet
}

fn Cutout.fill(self, pen: CanvasRenderingContext2D, scale: F64) {
  pen.stroke_style = "#54462f"
  pen.line_join = :bevel
  pen.line_width = min(2.4 / scale, 5.0)
  for (style, outline) in @layers {
    // The fill covers the inner half of the pencil line, which leaves the layer's silhouette.
    if @is_penciled { pen.stroke(outline) }
    pen.fill_style = style
    pen.fill(outline)
  }
}
