// The notebook's map: the worlds that have been visited, and the passages that have been walked.
import math { tau }
import ./journey
import ./names { name_of }
import ./postcard { Postcard }
import ./rules/notebook { Passage }
import ./rules/space { Vec }
import ./rules/worlds { World, low }
import ./wanderer

// In percent of the map's size, from its middle.
const places = lay_out()

// Low Gold and low Ruby, taken in turn, go round the outer ring. Low Azure leads to the inner one.
fn lay_out() -> List<Vec> {
  var found = World.all.map(_ => Vec(0.0, 0.0, 0.0))
  var world = World.home
  for i in 0..8 {
    found[Int(world)] = Vec.polar(F64(i) * tau / 8.0, 42.0, 0.0)
    found[Int(world.through(low(:azure)))] = Vec.polar(F64(i) * tau / 8.0, 23.0, 0.0)
    world = world.through(low(if i % 2 == 0 { :gold } else { :ruby }))
  }

  found
}

pub view Atlas() {
  <div class="atlas">
    <svg viewBox="-50 -50 100 100" role="img" aria-label="The passages that you have walked">
      for i, passage in journey.book.passages key i { <Line passage={passage}/> }
    </svg>
    for world in World.all { <Stop world={world}/> }
  </div>
  <p>
    "Each line is a passage that you've walked, in its hoop's color. The dashed ones are high. A star marks a garden whose keepsake is back."
  </p>
}

// A high passage bows, to keep clear of the low ones.
view Line(passage: Passage) {
  live end = passage.from.through(passage.opening)
  live from = places[Int(passage.from)]
  live to = places[Int(@end)]
  live bow = Vec(@to.y - @from.y, @from.x - @to.x, 0.0)
    .times(if passage.opening.half == :high { 0.25 } else { 0.0 })
  live bend = @from.toward(@to, 0.5).plus(@bow)

  <path
    class="hoop-{passage.opening.hoop.name} {passage.opening.half.name}"
    d="M{@from.x} {-@from.y}Q{@bend.x} {-@bend.y} {@to.x} {-@to.y}"
  >
    <title>"{name_of(passage.from)} to {name_of(@end)}, by {passage.opening.title()}"</title>
  </path>
}

view Stop(world: World) {
  live place = places[Int(world)]

  <div class="stop" style.left="{50.0 + @place.x}%" style.top="{50.0 - @place.y}%">
    if journey.book.has_visited(world) {
      <button
        class="plain"
        aria-label="Go to {name_of(world)}"
        aria-current={if world == journey.here { "location" } else { "false" }}
        data-tip={name_of(world)}
        on.click={wanderer.go_to(world)}
      >
        <Postcard world={world}/>
      </button>
    } else {
      <span aria-hidden="true">"?"</span>
    }
    if world == :home { <small class="home">"Home"</small> }
    if journey.muddle.is_tidy(world) {
      <small class="star" role="img" aria-label="{name_of(world)} has its keepsake back">"★"</small>
    }
  </div>
}
