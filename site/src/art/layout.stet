// Where everything stands. The worlds share one layout, and differ in what fills each place.
import math { tau }
import random { Rng }
import ../rules/pedestal
import ../rules/space { Vec }
import ./ground { bed_centers, bed_radius }

pub type Role =
  | tree
  | other_tree
  | shrub
  | flower
  | tuft
  | cottage
  | tower
  | pavilion
  | cloud
  | flier
  | glory
  | pedestal
  | keepsake

// Each role has this many drawings. For trees they're also the rows, which get hazier.
pub const variant_count = 3

pub data Prop { role: Role, variant: Int, foot: Vec, height: F64 }

pub const props = lay_out()

fn lay_out() -> List<Prop> {
  var rng = random.new(11)
  landmarks() + woods(edit rng) + borders(edit rng) + heavens(edit rng) + display()
}

fn vary(edit rng: Rng, low: F64, high: F64) -> F64 { low + (high - low) * rng.float() }

// One stands at the end of each path.
fn landmarks() -> List<Prop> {
  List.filled_by(6, i => {
    (role, height) = [(Role.pavilion, 11.0), (Role.cottage, 10.5), (Role.tower, 24.0)][i % 3]
    Prop { role, variant: 0, foot: Vec.polar(F64(i) * tau / 6.0, 52.0, 0.0), height }
  })
}

// These are all at one depth, so they're painted in this order.
fn display() -> List<Prop> {
  [
    Prop { role: :glory, variant: 0, foot: pedestal.top, height: pedestal.keepsake_height },
    Prop { role: :pedestal, variant: 0, foot: pedestal.foot, height: pedestal.height },
    Prop { role: :keepsake, variant: 0, foot: pedestal.top, height: pedestal.keepsake_height },
  ]
}

fn woods(edit rng: Rng) -> List<Prop> {
  var trees = List<Prop>()
  for row in 0..variant_count {
    for i in 0..24 {
      // Four trees stand between each path and the next.
      bearing = (F64(i / 4) + 0.23 + 0.18 * F64(i % 4) + vary(edit rng, -0.06, 0.06)) * tau / 6.0
      foot = Vec.polar(bearing, 36.0 + F64(row) * 15.0 + vary(edit rng, 0.0, 11.0), 0.0)
      role: Role = if rng.chance(0.62) { :tree } else { :other_tree }
      trees.push(Prop {
        role,
        variant: row,
        foot,
        height: vary(edit rng, 10.0, 17.0) + F64(row) * 2.0,
      })
    }
  }

  trees
}

fn borders(edit rng: Rng) -> List<Prop> {
  var plants = List<Prop>()
  for i in 0..54 {
    bearing = (F64(i / 9) + 0.1 + 0.1 * F64(i % 9)) * tau / 6.0
    foot = Vec.polar(bearing, vary(edit rng, 33.0, 36.0), 0.0)
    plants.push(plant(edit rng, :shrub, foot, 2.6))
  }

  for center in bed_centers {
    for i in 0..20 {
      offset = Vec.polar(F64(i) * 2.4, 0.92 * bed_radius * (F64(i) / 20.0).sqrt(), 0.0)
      plants.push(plant(edit rng, :flower, center.plus(offset), 0.62))
    }
  }

  for i in 0..120 {
    bearing = (F64(i % 6) + vary(edit rng, 0.12, 0.88)) * tau / 6.0
    radius = [9.3, 17.6, 19.2, 24.2][i / 30] + vary(edit rng, -1.0, 1.0)
    plants.push(plant(edit rng, :tuft, Vec.polar(bearing, radius, 0.0), 0.4))
  }

  plants
}

fn plant(edit rng: Rng, role: Role, foot: Vec, height: F64) -> Prop {
  Prop { role, variant: rng.below(variant_count), foot, height: height * vary(edit rng, 0.7, 1.3) }
}

fn heavens(edit rng: Rng) -> List<Prop> {
  var drifting = List<Prop>()
  for i in 0..25 {
    foot = Vec.polar(F64(i) * tau / 25.0, 400.0, 70.0 + F64(i * 2 % 5) * 46.0)
    drifting.push(plant(edit rng, :cloud, foot, 56.0))
  }

  for i in 0..63 {
    foot = Vec.polar(F64(i) * tau / 63.0, vary(edit rng, 31.0, 48.0), 14.0 + F64(i * 3 % 7) * 4.4)
    drifting.push(plant(edit rng, :flier, foot, 3.4))
  }

  drifting
}
