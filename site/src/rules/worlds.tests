test "the three low openings lead from home to the brief's three worlds" {
  expect Hoop.all.map(hoop => World.home.through(low(hoop))) == [:jungle, :snow, :flood]
}

test "the same two hoops in the other order lead somewhere else" {
  expect World.home.follow([low(:gold), low(:ruby)]) == :lanterns
  expect World.home.follow([low(:ruby), low(:gold)]) == :sunflowers
}

test "no route is shorter than the one that route_to gives" (start: World, route: List<Opening>) {
  expect start.route_to(start.follow(route)).size <= route.size
}

test "every world can be visited on foot in a round of sixteen crossings" {
  lap = [Hoop.gold, :ruby, :gold, :azure].map(low)
  round = lap + lap + lap + lap
  expect Set.of(List.filled_by(16, n => World.home.follow(round[..n]))).size == 16
  expect World.home.follow(round) == :home
}
