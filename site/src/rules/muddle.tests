// Swaps here, and then at each next stop by a shortest route. Returns where that ends.
fn tidy(edit muddle: Muddle, start: World) -> World {
  var here = start
  while muddle.next_stop(here) is some(stop) {
    for _ in here.route_to(stop) { muddle = muddle.after_crossing() }
    here = stop
    muddle = muddle.after_swap(here)
  }

  here
}

test "the first muddle is the one that README.md lists, with a perfect count of thirty" {
  gardens = [
    World.home, :snow, :reef, :embers, :jungle, :lanterns, :crystal, :moon, :autumn, :blossom,
    :sunflowers, :flood, :dunes, :paper, :toadstools, :clouds,
  ]
  names = "sled anchor bellows shears drum prism telescope rake kite hat boat hourglass pencil basket harp kettle"
  lying = gardens.filter_map(world => Muddle.first().lying_in(world))
  expect lying.map(it => it.name).join(" ") == names
  expect lying.map(it => it.garden) == gardens[1..] + [World.home]
  expect Muddle.first().perfect_count == 30 and Muddle.first().returned_count() == 0
}

test "the count runs from the first taking, even with empty hands, and a return is for good" {
  var muddle = Muddle.first()
  muddle = muddle.after_crossing()
  expect muddle.count is none
  muddle = muddle.after_swap(:home)
  muddle = muddle.after_swap(:home)
  muddle = muddle.after_crossing()
  expect muddle.held is none and muddle.count == 1

  muddle = muddle.after_swap(:home)
  for _ in 0..2 { muddle = muddle.after_swap(:snow) }
  expect muddle.lying_in(:snow) == :sled and muddle.held == :anchor and muddle.returned_count() == 1
}

test "a drawn muddle is one chain, and takes its perfect count from wherever it's begun" (
  seed: u64,
  start: World,
) {
  var muddle = Muddle.drawn(seed), world = start
  for step in 1..=16 {
    world = (muddle.lying_in(world) else panic("no pedestal is empty")).garden
    expect (world == start) == (step == 16)
  }

  expect tidy(edit muddle, start) == start
  muddle = muddle.after_crossing()
  expect muddle.returned_count() == 16 and muddle.count == muddle.perfect_count
}

test "a hundred draws are all different" {
  expect Set.of(List.filled_by(100, seed => json.encode(Muddle.drawn(u64(seed))))).size == 100
}

test "a muddle can be finished after any swaps" (seed: u64, swaps: List<World>, start: World) {
  var muddle = Muddle.drawn(seed)
  for world in swaps { muddle = muddle.after_swap(world) }
  _ = tidy(edit muddle, start)
  expect muddle.returned_count() == 16 and muddle.held is none
}

test "a saved muddle is refused if a keepsake is missing or doubled" {
  var muddle = Muddle.first()
  muddle = muddle.after_swap(:home)
  saved = json.encode(muddle)
  expect json.try_decode<Muddle>(saved) == muddle
  (before, after) = each(
    (`"held":"sled",`, ""),
    (`["snow","anchor"],`, ""),
    (`"anchor"`, `"sled"`),
    (`["snow","anchor"]`, `["snow","anchor"],["home","sled"]`),
    (`["snow","anchor"]`, `["snow","sled"],["snow","anchor"]`),
    (`["snow","anchor"]`, `["snow","anchor"],["snow","anchor"]`),
  )
  expect json.try_decode<Muddle>(saved.replace(before, after)) is none
}
