// What the hints suggest. Unlike the directions, they may use openings that aren't on the map.
part of notebook

// A way to the nearest world that hasn't been visited.
pub fn Notebook.way_onward(self) -> List<Opening>? {
  claim (result is none) == @is_full()
  claim if result is some(way) { not @has_visited(end_of(@here(), way)) }

  unvisited = World.all.filter(world => not @has_visited(world))
  nearest = try unvisited.min_by(world => @here().route_to(world).size)
  @here().route_to(nearest)
}

pub type Hint = go(way: List<Opening>) | swap

pub fn Notebook.hint(self) -> Hint? {
  spec is_exploring = @muddle.held is none and not @is_full()
  claim if is_exploring {
    result is some(:go(way)) and @way_onward() == way
  } else if @muddle.next_stop(@here()) is some(stop) {
    if stop == @here() {
      result == Hint.swap
    } else {
      result is some(:go(way))
        and end_of(@here(), way) == stop
        and way.size == @here().distance_to(stop)
    }
  } else {
    result is none
  }

  // A hint never asks for a swap that would be refused.
  claim if result == Hint.swap { not @muddle.is_tidy(@here()) }

  if @muddle.held is none and @way_onward() is some(way) { return :go(way) }
  stop = try @muddle.next_stop(@here())
  if stop == @here() { :swap } else { :go(@here().route_to(stop)) }
}
