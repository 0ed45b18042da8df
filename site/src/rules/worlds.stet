// The sixteen worlds, and where each opening leads from each of them.
import json { Json }

pub table Hoop | title: Str {
  gold         | "Gold"
  ruby         | "Ruby"
  azure        | "Azure"
}

// Each hoop's span is cut in two by another's, so a hoop has two openings.
pub type Half = low | high

// An opening leads to the same world from either side, so a crossing needs no direction.
pub data Opening { hoop: Hoop, half: Half }

pub fn low(hoop: Hoop) -> Opening { Opening { hoop, half: :low } }
pub fn high(hoop: Hoop) -> Opening { Opening { hoop, half: :high } }

pub fn Opening.title(self) -> Text { "{@half.name} {@hoop.title}" }

// The first three columns say where each hoop's low opening leads. Its high opening leads to that
// world's twin. This is the multiplication table of the Pauli group: the hoops are X, Y and Z, and
// a twin is a change of sign. Swapping two hoops in a route changes the sign too, and the two
// changes cancel along the lines where openings meet, which is why no seam shows there.
pub table World | past_gold: World | past_ruby: World | past_azure: World | twin: World {
  home          | :jungle          | :snow            | :flood            | :paper
  paper         | :dunes           | :autumn          | :blossom          | :home
  jungle        | :home            | :lanterns        | :toadstools       | :dunes
  dunes         | :paper           | :sunflowers      | :crystal          | :jungle
  snow          | :sunflowers      | :home            | :reef             | :autumn
  autumn        | :lanterns        | :paper           | :embers           | :snow
  flood         | :crystal         | :embers          | :home             | :blossom
  blossom       | :toadstools      | :reef            | :paper            | :flood
  lanterns      | :autumn          | :jungle          | :moon             | :sunflowers
  sunflowers    | :snow            | :dunes           | :clouds           | :lanterns
  toadstools    | :blossom         | :clouds          | :jungle           | :crystal
  crystal       | :flood           | :moon            | :dunes            | :toadstools
  reef          | :moon            | :blossom         | :snow             | :embers
  embers        | :clouds          | :flood           | :autumn           | :reef
  moon          | :reef            | :crystal         | :lanterns         | :clouds
  clouds        | :embers          | :toadstools      | :sunflowers       | :moon
}

pub Hoop is Json
pub Half is Json
pub Opening is Json
pub World is Json

pub fn World.through(self, opening: Opening) -> World {
  past_low = match opening.hoop {
    :gold => @past_gold
    :ruby => @past_ruby
    :azure => @past_azure
  }

  if opening.half == :low { past_low } else { past_low.twin }
}

// Whether every route to it from home has an odd number of crossings. No world has both kinds.
pub fn World.is_odd(self) -> Bool {
  self is :jungle | :dunes | :snow | :autumn | :flood | :blossom | :moon | :clouds
}

// Where a list of crossings ends.
pub fn World.follow(self, route: [Opening]) -> World {
  claim result == end_of(self, route)

  var world = self
  for at, opening in route {
    invariant world == end_of(self, route[..at])

    world = world.through(opening)
  }

  world
}

pub spec fn end_of(start: World, route: [Opening]) -> World {
  last = route.last() else return start
  end_of(start, route[..route.size - 1]).through(last)
}

// The fewest crossings between two worlds, by any openings.
pub fn World.distance_to(self, goal: World) -> Int {
  claim 0 <= result <= 3 and (result == 0) == (goal == self)

  if goal == self { return 0 }
  if goal.is_odd() == @is_odd() { return 2 }
  neighbors = [@past_gold, @past_ruby, @past_azure]
  if neighbors.has(goal) or neighbors.has(goal.twin) { 1 } else { 3 }
}

// A shortest route between any two worlds.
pub fn World.route_to(self, goal: World) -> List<Opening> {
  claim @follow(result) == goal
  claim result.size <= 3
  claim result.size == @distance_to(goal)

  if goal == self { return [] }
  if goal == @twin { return [low(:gold), high(:gold)] }
  for hoop in Hoop.all {
    if @opening_to(goal, hoop) is some(last) { return [last] }
  }

  for (first, hoop) in [(Hoop.gold, Hoop.ruby), (Hoop.gold, Hoop.azure), (Hoop.ruby, Hoop.azure)] {
    if @through(low(first)).opening_to(goal, hoop) is some(last) { return [low(first), last] }
  }

  last = @past_gold.past_ruby.opening_to(goal, :azure) else low(:azure)
  [low(:gold), low(:ruby), last]
}

fn World.opening_to(self, goal: World, hoop: Hoop) -> Opening? {
  if @through(low(hoop)) == goal { return low(hoop) }
  if @through(high(hoop)) == goal { return high(hoop) }
  none
}
