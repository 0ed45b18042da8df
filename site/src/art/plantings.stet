// What fills each place of the layout, and in which colors.
import ../rules/worlds { World }
import ./buildings
import ./color { Color }
import ./drawing { Drawing }
import ./fliers
import ./layout { Role }
import ./plants
import ./trees

// The colors of the stem, shade, body, light and accent.
pub type Inks = [Color; 5]

pub data Species { draw: fn(edit Drawing), inks: Inks, size: F64 }

fn Species.new(take draw: fn(edit Drawing), inks: Inks, size: F64 = 1.0) -> Species {
  Species { draw, inks, size }
}

const summer: Inks = [0x5d4130, 0x2c6b3c, 0x459045, 0x7dbb55, 0xf2665a]
const whitewash: Inks = [0x3f6b5a, 0xb5523c, 0xdccbb0, 0xfaf1dc, 0x4a6d8c]

pub table species_of(world: World, role: Role) -> Species {
  _ | :tree            => Species(trees.oak, summer)
  _ | :other_tree      => Species(trees.poplar, summer)
  _ | :shrub           => Species(plants.bush, summer)
  _ | :flower          => Species(plants.flowers, summer)
  _ | :tuft            => Species(plants.grass, summer)
  _ | :cottage         => Species(buildings.cottage, whitewash)
  _ | :tower           => Species(buildings.tower, whitewash)
  _ | :pavilion        => Species(buildings.pavilion, whitewash)
  _ | :cloud or :flier => Species(fliers.cloud, [0, 0xd3e6f7, 0, 0xffffff, 0])
}
