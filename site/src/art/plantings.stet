// What fills each place of the layout in each world, and in which colors.
import ../rules/worlds { World }
import ./buildings
import ./color { Color }
import ./drawing { Drawing }
import ./fliers
import ./inks { Inks }
import ./layout { Role }
import ./plants
import ./trees
import ./wonders

// If there are `blooms`, each variant takes one of them as its accent color.
pub data Species { draw: fn(edit Drawing), inks: Inks, size: F64, blooms: List<Color> }

pub fn Species.new(
  take draw: fn(edit Drawing),
  colors: Inks,
  size: F64 = 1.0,
  blooms: [Color] = [],
) -> Species {
  Species { draw, inks: colors, size, blooms }
}

pub table species_of(world: World, role: Role) -> Species {
  _ | :tree       => tree(world)
  _ | :other_tree => other_tree(world)
  _ | :shrub      => shrub(world)
  _ | :flower     => flower(world)
  _ | :tuft       => tuft(world)
  _ | :cloud      => cloud(world)
  _ | :flier      => flier(world)
  _ | :cottage    => Species(buildings.cottage, inks.masonry(world))
  _ | :tower      => Species(buildings.tower, inks.masonry(world))
  _ | :pavilion   => Species(buildings.pavilion, inks.masonry(world))
  _ | :pedestal   => Species(buildings.pedestal, inks.masonry(world))
  _ | :glory      => Species(wonders.glory, golden)
  // Which one stands there depends on the muddle, so curios.stet has these.
  _ | :keepsake   => Species(fliers.nothing, golden)
}

const golden: Inks = [0x2fb3b0, 0xf0a020, 0xffc928, 0xfff3c4, 0xe8475f]
const bright: [Color; 3] = [0xf2665a, 0xffd84d, 0xfdf6ff]
const festive: [Color; 3] = [0xe8475f, 0x2fb3b0, 0x7a5ce0]
const luminous: [Color; 3] = [0x5ff5d6, 0xffe27a, 0x8fb4ff]

table tree(world: World) -> Species {
  :home or :paper     => Species(trees.oak, inks.foliage(world))
  :autumn or :blossom => Species(trees.oak, inks.foliage(world), size: 1.4)
  :jungle             => Species(trees.willow, inks.foliage(world), size: 1.9)
  :dunes              => Species(trees.palm, inks.foliage(world), size: 1.3)
  :snow               => Species(trees.pine, inks.foliage(world), size: 1.25)
  :flood              => Species(trees.willow, inks.foliage(world))
  :lanterns           => Species(trees.festival_oak, inks.foliage(world))
  :sunflowers         => Species(plants.sunflower, inks.contrast(world), size: 1.4)
  :toadstools         => Species(wonders.toadstool, inks.foliage(world), size: 1.2)
  :crystal            => Species(wonders.crystals, inks.foliage(world), size: 1.4)
  :reef               => Species(plants.kelp, inks.foliage(world), size: 1.4)
  :embers             => Species(trees.bare_tree, inks.foliage(world), size: 1.4)
  :moon               => Species(wonders.boulder, inks.foliage(world), size: 0.4)
  :clouds             => Species(wonders.cloud_pillar, inks.foliage(world), size: 0.8)
}

table other_tree(world: World) -> Species {
  :home or :paper or :lanterns or :sunflowers => Species(trees.poplar, inks.foliage(world))
  :autumn or :blossom                         => Species(trees.oak, inks.contrast(world), size: 1.2)
  :jungle                                     => Species(trees.palm, inks.contrast(world), size: 1.3)
  :dunes                                      => Species(plants.cactus, inks.foliage(world), size: 0.6)
  :snow or :flood                             => Species(trees.bare_tree, inks.contrast(world))
  :toadstools                                 => Species(wonders.toadstool, inks.contrast(world), size: 0.7)
  :crystal or :embers                         => Species(wonders.crystals, inks.contrast(world), size: 0.8)
  :reef                                       => Species(trees.coral, inks.contrast(world))
  :moon                                       => Species(wonders.boulder, inks.foliage(world), size: 0.8)
  :clouds                                     => Species(wonders.cloud_pillar, inks.contrast(world), size: 0.6)
}

table shrub(world: World) -> Species {
  :jungle                    => Species(plants.fern, inks.contrast(world), size: 2.2)
  :dunes or :embers or :moon => Species(wonders.boulder, inks.contrast(world), size: 0.7)
  :snow or :autumn           => Species(plants.bush, inks.contrast(world))
  :flood                     => Species(plants.grass, inks.foliage(world), size: 1.5)
  :lanterns                  => Species(wonders.lamp_post, inks.foliage(world), size: 1.3)
  :sunflowers                => Species(plants.sunflower, inks.contrast(world), size: 1.8)
  :toadstools                => Species(wonders.toadstool, inks.contrast(world), blooms: luminous)
  :crystal                   => Species(wonders.crystals, inks.contrast(world))
  :reef                      => Species(trees.coral, inks.contrast(world))
  :clouds                    => Species(wonders.cloud_pillar, inks.contrast(world))
  _                          => Species(plants.bush, inks.foliage(world))
}

table flower(world: World) -> Species {
  :home       => Species(plants.flowers, inks.foliage(world), blooms: bright)
  :paper      => Species(plants.flowers, inks.foliage(world))
  :blossom    => Species(plants.flowers, inks.foliage(:home), blooms: [0xffffff, 0xf078a8, 0xb592f0])
  :jungle     => Species(plants.fern, inks.contrast(world), size: 1.7)
  :autumn     => Species(plants.fern, inks.foliage(world))
  :dunes      => Species(plants.cactus, inks.foliage(world), size: 0.6)
  :snow       => Species(plants.bush, inks.contrast(world), size: 0.6)
  :flood      => Species(plants.water_lily, inks.foliage(world), size: 0.8)
  :lanterns   => Species(wonders.lamp_post, inks.foliage(world), blooms: [0xffc45e, 0xff8a6b, 0xffe9b0])
  :sunflowers => Species(plants.sunflower, inks.contrast(world), size: 1.6)
  :toadstools => Species(wonders.toadstool, inks.foliage(world), size: 0.7, blooms: luminous)
  :crystal    => Species(wonders.crystals, inks.contrast(world))
  :reef       => Species(trees.coral, inks.contrast(world), size: 1.2)
  :embers     => Species(plants.fern, inks.foliage(world), size: 0.6)
  :moon       => Species(wonders.boulder, inks.foliage(world), size: 0.35)
  :clouds     => Species(fliers.cloud, inks.foliage(world), size: 0.9)
}

table tuft(world: World) -> Species {
  :jungle                             => Species(plants.flowers, inks.foliage(world), size: 1.8, blooms: [0xff5d73, 0xffa53d, 0xe07bff])
  :dunes or :embers or :moon or :snow => Species(wonders.boulder, inks.contrast(world), size: 0.4)
  :crystal                            => Species(wonders.crystals, inks.foliage(world), size: 0.7)
  :clouds                             => Species(fliers.cloud, inks.contrast(world))
  :blossom                            => Species(plants.grass, inks.foliage(:home))
  :reef                               => Species(plants.kelp, inks.foliage(world), size: 1.6)
  _                                   => Species(plants.grass, inks.foliage(world))
}

table cloud(world: World) -> Species {
  :reef                      => Species(fliers.whale, inks.vapor(world))
  :moon                      => Species(fliers.planet, inks.foliage(world), size: 0.45, blooms: [0x4f9be8, 0xe0a468, 0xd9675a])
  :flood or :embers or :snow => Species(fliers.cloud, inks.vapor(world), size: 1.7)
  _                          => Species(fliers.cloud, inks.vapor(world))
}

table flier(world: World) -> Species {
  :paper or :autumn or :jungle or :dunes => Species(fliers.birds, inks.contrast(world))
  :blossom                               => Species(fliers.kite, inks.contrast(world), blooms: festive)
  :lanterns                              => Species(fliers.sky_lanterns, inks.foliage(world))
  :toadstools                            => Species(fliers.jellyfish, inks.contrast(world), blooms: luminous)
  :crystal                               => Species(fliers.gem, inks.contrast(world))
  :reef                                  => Species(fliers.fish, inks.foliage(world), blooms: bright)
  :clouds                                => Species(fliers.balloon, inks.foliage(world), size: 1.4, blooms: festive)
  _                                      => Species(fliers.nothing, inks.foliage(world))
}
