// The ways that Retrace and Go take, and the routes on the cards.
part of notebook

pub fn Notebook.way_back(self) -> List<Opening> {
  claim end_of(@here(), result) == :home

  proof laws.reversing_leads_back(:home, @trail)
  @trail.reversed()
}

// The shortest way to a world in the notebook, by passages that have been walked.
pub fn Notebook.way_to(self, goal: World) -> List<Opening>? {
  claim (result is none) == not @has_visited(goal)
  claim if result is some(way) { leads_by_map(@passages, @here(), way, goal) }

  // Every crossing counts toward the score, so Go mustn't waste any.
  claim every other: List<Opening> {
    if leads_by_map(@passages, @here(), other, goal) {
      result is some(way) and way.size <= other.size
    }
  }

  entry = try @entries.first_where(it => it.world == goal)
  ways = shortest_ways(@passages, @here())

  // The trail joins this world to home, and the goal's route joins home to the goal.
  proof no_route_beats_settled_ways(ways, @passages, :home, @trail)
  proof no_route_beats_settled_ways(ways, @passages, :home, entry.route)
  prove every other: List<Opening> {
    if leads_by_map(@passages, @here(), other, goal) {
      ways.get(goal) is some(way) and way.size <= other.size
    }
  } by {
    no_route_beats_settled_ways(ways, @passages, @here(), other)
  }

  ways.get(goal)
}

// What the notebook shows of a world. It's worked out from the map, and isn't saved.
pub data Card { world: World, shortest_way: List<Opening> }

// The visited worlds in the order that they were found, each with a shortest route from home.
pub fn Notebook.cards(self) -> List<Card> {
  claim result.size == @entries.size
  claim every at, card in result {
    card.world == @entries[at].world
      and leads_by_map(@passages, :home, card.shortest_way, card.world)
  }

  // No walked way from home to a world is shorter than the route on its card.
  claim every card in result {
    every other: List<Opening> {
      if leads_by_map(@passages, :home, other, card.world) { card.shortest_way.size <= other.size }
    }
  }

  // Where several tie, Go from home still makes just the crossings on the card.
  claim if @here() == :home {
    every card in result { @way_to(card.world) == card.shortest_way }
  }

  ways = shortest_ways(@passages, :home)

  // Every card's world has a way, since its entry's route is on the map.
  prove every entry in @entries { ways.has(entry.world) } by {
    no_route_beats_settled_ways(ways, @passages, :home, entry.route)
  }

  prove every other: List<Opening> {
    if keeps_to(@passages, :home, other) {
      ways.get(end_of(:home, other)) is some(way) and way.size <= other.size
    }
  } by {
    no_route_beats_settled_ways(ways, @passages, :home, other)
  }

  @entries.map(entry => Card { world: entry.world, shortest_way: ways[entry.world] })
}
