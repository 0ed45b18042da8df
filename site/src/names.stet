// What the page calls each world, and how it speaks of the keepsakes.
import ./rules/keepsakes { Keepsake, keepsake_count }
import ./rules/muddle { Muddle }
import ./rules/worlds { World }

pub table name_of(world: World) -> Str {
  :home       => "Home"
  :paper      => "The Sketch"
  :jungle     => "Overgrown"
  :dunes      => "The Dunes"
  :snow       => "Snowfall"
  :autumn     => "Leaf Fall"
  :flood      => "The Flood"
  :blossom    => "Blossom"
  :lanterns   => "Lantern Night"
  :sunflowers => "Sunflowers"
  :toadstools => "Toadstools"
  :crystal    => "Crystal"
  :reef       => "The Reef"
  :embers     => "Embers"
  :moon       => "The Moon"
  :clouds     => "Cloudtop"
}

pub table motto_of(world: World) -> Str {
  :home       => "The lawn is mown and the kettle is on."
  :paper      => "The garden as it was first drawn. It can't be seen from home."
  :jungle     => "Nobody has weeded for a thousand years."
  :dunes      => "The sand came for a visit, and stayed."
  :snow       => "Every sound has been put away for the winter."
  :autumn     => "It is always four o'clock in October."
  :flood      => "The paths are still down there somewhere."
  :blossom    => "The one perfect week of spring, over and over."
  :lanterns   => "A festival, and everyone has just stepped out."
  :sunflowers => "One seed was dropped here, a long time ago."
  :toadstools => "The sun never came, so they made their own light."
  :crystal    => "Everything grows here, but very slowly."
  :reef       => "You find that you needn't hold your breath."
  :embers     => "Do keep off the paths."
  :moon       => "A quiet plot, with a view of the old place."
  :clouds     => "It holds your weight if you don't think about it."
}

fn is_plural(keepsake: Keepsake) -> Bool { keepsake is :bellows | :shears }

// As in "the sled, which belongs in Snowfall".
pub fn with_garden(keepsake: Keepsake) -> Text {
  verb = if is_plural(keepsake) { "belong" } else { "belongs" }
  "the {keepsake.name}, which {verb} in {name_of(keepsake.garden)}"
}

pub fn what_lies_in(muddle: Muddle, world: World) -> Text {
  keepsake = muddle.lying_in(world) else return "The pedestal is empty"
  verb = if muddle.is_tidy(world) {
    if is_plural(keepsake) { "are back" } else { "is back" }
  } else {
    if is_plural(keepsake) { "lie" } else { "lies" }
  }

  "The {keepsake.name} {verb} here"
}

// What a swap would do, or else why there's none.
pub fn swap_title(muddle: Muddle, here: World) -> Text {
  match (muddle.held, muddle.lying_in(here)) {
    _ if muddle.is_tidy(here) => "Nothing to swap here"
    (some(held), some(lying)) => "Swap the {held.name} for the {lying.name}"
    (some(held), none) => "Leave the {held.name}"
    (none, some(lying)) => "Take the {lying.name}"
    (none, none) => panic("a pedestal is only empty while something is held")
  }
}

pub fn returned_tally(muddle: Muddle) -> Text {
  "{muddle.returned_count()} of {keepsake_count} returned"
}

// What a screen reader says of the swap that has just been made.
pub fn swap_report(muddle: Muddle, here: World) -> Text {
  var report = ""
  if muddle.lying_in(here) is some(left) {
    report.add("You {if muddle.is_tidy(here) { "returned" } else { "left" }} the {left.name}. ")
  }

  if muddle.held is some(taken) { report.add("You took {with_garden(taken)}. ") }
  "{report}{returned_tally(muddle)}."
}
