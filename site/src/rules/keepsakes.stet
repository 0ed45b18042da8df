// The sixteen keepsakes, and the garden that owns each. Their order is the first muddle's chain.
import json { Json }
import ./worlds { World }

pub table Keepsake | garden: World {
  kettle           | :home
  sled             | :snow
  anchor           | :reef
  bellows          | :embers
  shears           | :jungle
  drum             | :lanterns
  prism            | :crystal
  telescope        | :moon
  rake             | :autumn
  kite             | :blossom
  hat              | :sunflowers
  boat             | :flood
  hourglass        | :dunes
  pencil           | :paper
  basket           | :toadstools
  harp             | :clouds
}

pub Keepsake is Json

pub const keepsake_count = 16

pub proof fn each_garden_owns_one(world: World) {
  claim Keepsake.all.count(it => it.garden == world) == 1
}
