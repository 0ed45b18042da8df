// What the page calls each world.
import ./rules/worlds { World }

pub table name_of(world: World) -> Str {
  :home       => "Home"
  :paper      => "The Sketch"
  :jungle     => "Overgrown"
  :dunes      => "The Dunes"
  :snow       => "Snowfall"
  :autumn     => "Leaf Fall"
  :flood      => "The Flood"
  :blossom    => "Blossom"
  :lanterns   => "Lantern Night"
  :sunflowers => "Sunflowers"
  :toadstools => "Toadstools"
  :crystal    => "Crystal"
  :reef       => "The Reef"
  :embers     => "Embers"
  :moon       => "The Moon"
  :clouds     => "Cloudtop"
}

pub table motto_of(world: World) -> Str {
  :home       => "The lawn is mown and the kettle is on."
  :paper      => "The garden as it was first drawn. It can't be seen from home."
  :jungle     => "Nobody has weeded for a thousand years."
  :dunes      => "The sand came for a visit, and stayed."
  :snow       => "Every sound has been put away for the winter."
  :autumn     => "It is always four o'clock in October."
  :flood      => "The paths are still down there somewhere."
  :blossom    => "The one perfect week of spring, over and over."
  :lanterns   => "A festival, and everyone has just stepped out."
  :sunflowers => "One seed was dropped here, a long time ago."
  :toadstools => "The sun never came, so they made their own light."
  :crystal    => "Everything grows here, but very slowly."
  :reef       => "You find that you needn't hold your breath."
  :embers     => "Do keep off the paths."
  :moon       => "A quiet plot, with a view of the old place."
  :clouds     => "It holds your weight if you don't think about it."
}
