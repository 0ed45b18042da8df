// Paints the plants, buildings and clouds, as flat cutouts that always face the eye.
import browser
import ../rules/camera { Camera }
import ../rules/panes { Pane }
import ../rules/space { Vec }
import ../rules/worlds { World }
import ./color { Color, css, mix }
import ./drawing { Drawing, Ink }
import ./layout { Prop, Role, variant_count }
import ./palettes { palette_of }
import ./plantings { species_of }

// A drawing in one world's colors, ready to paint.
data Cutout { layers: List<(Text, Path2D)>, size: F64 }

// The cutouts, by world and then by `slot`. A world's are made when it's first seen.
pub type Cutouts { by_world: Map<World, List<Cutout>> }

pub fn Cutouts.new() -> Cutouts { Cutouts { by_world: Map() } }

// A prop as one camera sees it. `height` is in pixels, and `lean` is how far the wind bends it.
pub data Sighting {
  slot: Int,
  x: F64,
  y: F64,
  mirrored_y: F64,
  height: F64,
  lean: F64,
  depth: F64,
  // Whether the eye reaches it before the hoops, so that it's in the wanderer's own world.
  is_before_hoops: Bool,
}

// The props in front of the camera, from far to near.
pub fn sightings(camera: Camera, seconds: F64) -> List<Sighting> {
  var seen = List<Sighting>()
  for prop in layout.props {
    foot = drifted(prop, seconds)
    depth = camera.depth(foot)
    if depth < 0.6 { continue }
    spot = camera.project(foot)
    height = prop.height * spot.scale
    if spot.x < -3.0 * height or spot.x > camera.width + 3.0 * height { continue }
    seen.push(Sighting {
      slot: Int(prop.role) * variant_count + prop.variant,
      x: spot.x,
      y: spot.y,
      mirrored_y: spot.y + 2.0 * foot.z * spot.scale,
      height,
      lean: sway(prop.role) * (seconds * 1.3 + foot.x * 0.4 + foot.y * 0.3).sin(),
      depth,
      is_before_hoops: Vec { ..foot, z: 0.0 }.dot(foot.minus(camera.eye)) < 0.0,
    })
  }

  seen.sorted_by(it => -it.depth)
}

table sway(role: Role) -> F64 {
  :flower or :tuft or :flier     => 0.07
  :tree or :other_tree or :shrub => 0.012
  _                              => 0.0
}

fn drifted(prop: Prop, seconds: F64) -> Vec {
  if prop.role is not :cloud | :flier { return prop.foot }
  radius = prop.foot.radius()
  bob = 0.5 * (seconds * 0.6 + prop.foot.x).sin()
  Vec.polar(prop.foot.bearing() + seconds * 0.9 / radius, radius, prop.foot.z + bob)
}

pub fn Cutouts.paint(edit self, pen: CanvasRenderingContext2D, pane: Pane, seen: [Sighting]) {
  if not @by_world.has(pane.world) { @by_world[pane.world] = cut_out_all(pane.world) }
  cutouts = @by_world.get(pane.world) else panic("they were just made")
  if pane.world is :flood | :crystal { paint_reflections(pen, pane, cutouts, seen) }
  for sighting in seen { paint_cutout(pen, pane, cutouts[sighting.slot], sighting) }
  pen.reset_transform()
}

fn paint_reflections(
  pen: CanvasRenderingContext2D,
  pane: Pane,
  cutouts: [Cutout],
  seen: [Sighting],
) {
  pen.global_alpha = 0.22
  for sighting in seen {
    paint_cutout(pen, pane, cutouts[sighting.slot], Sighting {
      ..sighting,
      y: sighting.mirrored_y,
      height: -sighting.height,
    })
  }

  pen.global_alpha = 1
}

fn paint_cutout(pen: CanvasRenderingContext2D, pane: Pane, cutout: Cutout, at: Sighting) {
  height = at.height * cutout.size
  if not pane.bounds.is_near(at.x, at.y - height / 2.0, height.abs()) { return }
  unit = height / 100.0
  pen.set_transform(unit.abs(), 0, at.lean * unit.abs(), -unit, at.x, at.y)
  for (style, outline) in cutout.layers {
    if pane.world == :paper { trace_in_pencil(pen, outline, unit) }
    pen.fill_style = style
    pen.fill(outline)
  }
}

// The fill then covers the inner half of the line, which leaves just the layer's silhouette.
fn trace_in_pencil(pen: CanvasRenderingContext2D, outline: Path2D, unit: F64) {
  pen.stroke_style = "#54462f"
  pen.line_join = :bevel
  pen.line_width = min(2.0 / unit, 5.0)
  pen.stroke(outline)
}

fn cut_out_all(world: World) -> List<Cutout> {
  Role.all.flat_map(role => List.filled_by(variant_count, variant => cut_out(world, role, variant)))
}

fn cut_out(world: World, role: Role, variant: Int) -> Cutout {
  species = species_of(world, role)
  var sketch = Drawing(variant)
  species.draw(edit sketch)
  haze = if role is :tree | :other_tree { 0.2 * F64(variant) } else { 0.0 }
  var inks = species.inks.map(ink => mix(ink, palette_of(world).horizon, haze))
  if species.blooms.get(variant) is some(bloom) { inks[Int(Ink.accent)] = bloom }
  layers = sketch.layers.map(layer => (ink_style(inks, layer.ink), Path2D(layer.outline)))
  Cutout { layers, size: species.size }
}

fn ink_style(inks: [Color], ink: Ink) -> Text {
  if ink == :halo { css(inks[Int(Ink.accent)], opacity: 0.16) } else { css(inks[Int(ink)]) }
}
