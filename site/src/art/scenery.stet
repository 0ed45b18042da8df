// Paints the plants, buildings, clouds and keepsakes, as flat cutouts that always face the eye.
import browser
import ../rules/camera { Camera, nearest_cutout }
import ../rules/keepsakes { Keepsake }
import ../rules/muddle { Muddle }
import ../rules/panes { Pane }
import ../rules/space { Vec }
import ../rules/worlds { World }
import ./cutout { Cutout, Stance }
import ./layout { Prop, Role, variant_count }

// The cutouts, by world and then by `slot`. A world's are made when it's first seen.
pub type Cutouts { by_world: Map<World, List<Cutout>>, keepsakes: Map<Keepsake, Cutout> }

pub fn Cutouts.new() -> Cutouts { Cutouts { by_world: Map(), keepsakes: Map() } }

// A prop as one camera sees it.
pub data Sighting {
  role: Role,
  slot: Int,
  stance: Stance,
  reflection: Stance,
  depth: F64,
  // Whether the eye reaches it before the hoops, so that it's in the wanderer's own world.
  is_before_hoops: Bool,
}

// The props in front of the camera, from far to near.
pub fn sightings(camera: Camera, seconds: F64) -> List<Sighting> {
  var seen = List<Sighting>()
  for prop in layout.props {
    foot = drifted(prop, seconds)
    depth = camera.depth(foot)
    if depth < nearest_cutout { continue }
    spot = camera.project(foot)
    height = prop.height * spot.scale
    if spot.x < -3.0 * height or spot.x > camera.width + 3.0 * height { continue }
    lean = sway(prop.role) * (seconds * 1.3 + foot.x * 0.4 + foot.y * 0.3).sin()
    seen.push(Sighting {
      role: prop.role,
      slot: Int(prop.role) * variant_count + prop.variant,
      stance: Stance { x: spot.x, y: spot.y, height, lean },
      reflection: Stance {
        x: spot.x,
        y: spot.y + 2.0 * foot.z * spot.scale,
        height: -height,
        lean,
      },
      depth,
      is_before_hoops: Vec { ..foot, z: 0.0 }.dot(foot.minus(camera.eye)) < 0.0,
    })
  }

  seen.sorted_by(it => -it.depth)
}

table sway(role: Role) -> F64 {
  :flower or :tuft or :flier     => 0.07
  :tree or :other_tree or :shrub => 0.012
  _                              => 0.0
}

fn drifted(prop: Prop, seconds: F64) -> Vec {
  if prop.role is not :cloud | :flier { return prop.foot }
  radius = prop.foot.radius()
  bob = 0.5 * (seconds * 0.6 + prop.foot.x).sin()
  Vec.polar(prop.foot.bearing() + seconds * 0.9 / radius, radius, prop.foot.z + bob)
}

pub fn Cutouts.paint(
  edit self,
  pen: CanvasRenderingContext2D,
  pane: Pane,
  seen: [Sighting],
  muddle: Muddle,
) {
  if not @by_world.has(pane.world) { @by_world[pane.world] = cut_out_all(pane.world) }
  if pane.world is :flood | :crystal {
    pen.global_alpha = 0.3
    @paint_each(pen, pane, seen, muddle, is_reflected: true)
    pen.global_alpha = 1
  }

  @paint_each(pen, pane, seen, muddle)
  pen.reset_transform()
}

fn Cutouts.paint_each(
  edit self,
  pen: CanvasRenderingContext2D,
  pane: Pane,
  seen: [Sighting],
  muddle: Muddle,
  is_reflected: Bool = false,
) {
  edit cutouts = @by_world.get_or_insert(pane.world, [])
  for it in seen {
    stance = if is_reflected { it.reflection } else { it.stance }
    match it.role {
      :keepsake => if muddle.lying_in(pane.world) is some(keepsake) {
        @keepsakes
          .get_or_insert_by(keepsake, () => Cutout.of_keepsake(keepsake))
          .paint(pen, stance, pane.bounds)
      }
      :glory if not muddle.is_tidy(pane.world) => {}
      else => cutouts[it.slot].paint(pen, stance, pane.bounds)
    }
  }
}

fn cut_out_all(world: World) -> List<Cutout> {
  Role.all.flat_map(role => List.filled_by(variant_count, variant => Cutout(world, role, variant)))
}
