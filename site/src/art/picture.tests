import random
import test_tabs { BrowserTab, TestColor, wait }
import ../rules/course { Course }
import ../rules/hoops
import ../rules/muddle { Muddle }
import ../rules/notebook { Notebook }
import ../rules/pedestal
import ../rules/walking
import ../rules/worlds { Opening, low }
import ../saves { put_in, store }
import ../visitor { arrive, arrive_in_a_hurry, drag, garden, wheel }
import ./color { Color }
import ./sky { has_stars, has_sun, landmarks }
import ./tracer { Dot, Part, Tracer }
import ./weather { has_weather }

with test_tabs

// How many pixels are read for each part of each world.
const quota = 6

// Gradients are dithered, and each blend rounds.
fn is_close(shown: TestColor, color: Color) -> Bool {
  [(shown.r, 16), (shown.g, 8), (shown.b, 0)].all(
    ((level, shift)) => (level - ((Int(color) >> shift) & 0xff)).abs() <= 3
  )
}

// Expects the canvas to agree with the tracer. Returns the parts of worlds that were compared.
// `seconds` is how long the test has waited since the page opened, unless motion is reduced.
fn compare(tab: BrowserTab, pose: Pose, here: World, seconds: F64 = 0.0) -> List<(World, Part)> {
  box = tab.bounding_box(garden())
  plain = Tracer(Camera(pose, box.width, box.height), here, seconds)
  var counts = Map<(World, Part), Int>(), compared = Set<(World, Part)>(), wrong = List<Text>()
  for (x, y, sought) in places_to_try(plain) {
    rough = plain.behind_weather(x, y) else continue
    if sought == Part.star and rough.part != :sky { continue }
    edit count = counts.get_or_insert((rough.world, sought else rough.part), 0)
    if count >= quota { continue }
    dot = plain.pixel(x, y) else continue

    // A speck's middle may turn out not to cover a whole pixel.
    if sought != Part.weather or dot.part == :weather { count += 1 }
    compared.add((dot.world, dot.part))
    shown = tab.color_at(garden(), x, y)
    if not is_close(shown, dot.color) {
      found = [shown.r, shown.g, shown.b].map(it => it.hex(2)).join("")
      wrong.push(
        "{x}, {y} is {found}, but {dot.world.name} has {dot.part.name} of {dot.color.hex(6)} there"
      )
    }
  }

  expect wrong == []
  compared.keys()
}

// The middles of some pixels, in no order: a grid, and those where something small is sought. The
// sun, the Earth and the stars are sought in every world, since they mustn't show in the wrong one.
fn places_to_try(plain: Tracer) -> List<(F64, F64, Part?)> {
  var places = List<(F64, F64, Part?)>()
  for world in World.all {
    for fleck in plain.flecks[Int(world)] {
      if plain.world_at(fleck.x, fleck.y) == world {
        places.push((fleck.x.floor() + 0.5, fleck.y.floor() + 0.5, Part.weather))
      }
    }
  }

  for star in plain.stars {
    (x, y) = (star.left.ceil() + 0.5, star.top.ceil() + 0.5)
    if star.is_near(x, y, -0.5) { places.push((x, y, Part.star)) }
  }

  for (x, y) in landmarks(plain.camera) {
    places.push((x.floor() + 0.5, y.floor() + 0.5, Part.earth))
  }

  for x in 0..Int(plain.camera.width) by 10 {
    for y in 0..Int(plain.camera.height) by 5 { places.push((F64(x) + 0.5, F64(y) + 0.5, none)) }
  }

  var rng = random.new(0)
  rng.shuffle(edit places)
  places.filter(((x, y, _)) => 0.0 < x < plain.camera.width and 0.0 < y < plain.camera.height)
}

// A speck of weather needs a large window, and slow frames would make the canvas coarser.
fn look_closely(tab: BrowserTab) {
  tab.set_frame_rate(30)
  tab.resize(1280, 800)
}

// Circles the hoops by a drag and then walks toward them, and returns where that should end.
fn move(tab: BrowserTab, pixels: Int, meters: Int) -> Pose {
  var pose = walking.start
  if pixels > 0 { _ = walking.circle(edit pose, drag(tab, pixels)) }
  _ = walking.walk(edit pose, F64(meters), 0.0)
  wheel(tab, meters)
  look_closely(tab)
  pose
}

test "at the start, the middle of the picture has The Moon's Earth, stars and hills" {
  set_time_limit(120s)
  tab = arrive_in_a_hurry()
  look_closely(tab)
  wait(250ms)
  compared = compare(tab, walking.start, :home)
  for part in [Part.earth, :star, :hill] { expect compared.has((:moon, part)) }

  // From that spot in The Moon, the hoops hide them. They don't move with the eye, though, so a
  // walk to the far side of the hoops finds them in the same places.
  pose = move(tab, 0, 32)
  put_in(tab, :moon)
  in_person = compare(tab, pose, :moon)
  for part in [Part.earth, :star, :hill] { expect in_person.has((:moon, part)) }
}

// Embers' sun is red, and The Flood and The Moon have none.
test "a view has its own sun or none, and the Earth only if it's of The Moon" {
  set_time_limit(120s)
  tab = arrive_in_a_hurry()
  pose = move(tab, 0, 10)
  for here in [World.home, :embers, :flood, :moon] {
    put_in(tab, here)
    compared = compare(tab, pose, here)
    beyond = here.through(low(:ruby))
    expect compared.has((beyond, :sun)) == has_sun(beyond)
    expect compared.any(it => it.1 == :earth) == (here == :home)
  }
}

test "from outside the hoops, each opening shows its own world's ground, plants and weather" {
  set_time_limit(120s)
  (here, pixels, meters, beyond) = each(
    (World.home, 0, 10, World.snow),
    (World.jungle, 74, 0, World.flood),
    (World.snow, 140, 11, World.reef),
  )
  tab = arrive_in_a_hurry()
  pose = move(tab, pixels, meters)
  put_in(tab, here)
  compared = compare(tab, pose, here)
  for part in [Part.ground, :plant, :weather] { expect compared.has((beyond, part)) }
  expect Set.of(compared.map(it => it.0)).size >= 8
}

test "from among the hoops, each of the sixteen worlds shows as itself through an opening" {
  set_time_limit(240s)
  tab = arrive_in_a_hurry()
  pose = move(tab, 140, 21)
  for here in World.all {
    put_in(tab, here)
    compared = compare(tab, pose, here)
    beyond = here.through(low(:azure))
    for part in [Part.sky, :hill, :ground, :plant] { expect compared.has((beyond, part)) }
    expect compared.has((beyond, :star)) == has_stars(beyond)
    expect compared.has((beyond, :weather)) == has_weather(beyond)
  }
}

// That view is small and mostly white. At these two moments a flake is in front of a dark bough.
test "at the start, with motion on, the snow through low Ruby has moved a second later" {
  set_time_limit(120s)
  tab = arrive()
  tab.set_frame_rate(30)
  wait(4500ms)
  look_closely(tab)
  wait(500ms)
  plain = Tracer(Camera(walking.start, 920.0, 800.0), :home, 5.5)
  (x, y, _) = places_to_try(plain).first_where(
    ((left, top, sought)) => sought == Part.weather
      and plain.pixel(left, top) is some(Dot { world: :snow, part: :weather, .. })
  ) else panic("a flake covers a pixel")

  expect compare(tab, walking.start, :home, seconds: 5.5).has((:snow, :weather))
  expect is_close(tab.color_at(garden(), x, y), 0xffffff)
  wait(1s)
  expect compare(tab, walking.start, :home, seconds: 6.5).has((:snow, :weather))
  expect not is_close(tab.color_at(garden(), x, y), 0xffffff)
}

test "every kind of weather moves in a view as it does round the wanderer" {
  set_time_limit(240s)
  tab = arrive()
  pose = move(tab, 140, 21)

  // A frame then falls at the end of each wait.
  tab.set_frame_rate(28)
  var seconds = 0.5
  for beyond in World.all.filter(has_weather) {
    here = beyond.through(low(:azure))
    put_in(tab, here)
    seconds += 0.25
    expect compare(tab, pose, here, seconds: seconds).has((beyond, :weather))
  }
}

test "from the air, before and between crossings, each opening shows its own world" {
  set_time_limit(120s)

  // The page and the course below glide toward the same pixel, and for the same number of frames.
  (x, y, frames, crossing_count) = each((230.0, 168.0, 6, 0), (285.0, 210.0, 8, 1))
  tab = arrive()
  box = tab.bounding_box(garden())
  var pose = walking.start, plans = Course(), crossed = List<Opening>()
  expect plans.go_toward(pose, Camera(pose, box.width, box.height).ray(x, y))
  for _ in 0..frames { crossed += plans.advance(edit pose, 0.25, :smooth) }
  expect pose.eye.z > 5.0 and crossed.size == crossing_count

  tab.point_at(garden(), x, y)
  tab.pointer_down()
  tab.pointer_up()
  wait(250ms * frames)

  // A cut pauses before it lands, which holds the eye in midair with the weather standing still.
  tab.press("escape")
  tab.set_reduced_motion(true)
  look_closely(tab)
  wait(100ms)
  here = World.home.follow(crossed)
  beyond = compare(tab, pose, here).filter(it => it.0 != here).map(it => it.1)
  for part in [Part.sky, :ground, :plant, :weather] { expect beyond.has(part) }
}

test "a plant that stands in front of an opening is of the wanderer's own world" {
  set_time_limit(120s)
  tab = arrive_in_a_hurry()
  pose = move(tab, 220, -2)
  put_in(tab, :sunflowers)
  expect compare(tab, pose, :sunflowers).has((:sunflowers, :plant_in_front))
}

// Expects the canvas to agree with the tracer all over the pedestal and the air above it. Returns
// the parts of the display that were found there, with their worlds.
fn compare_display(tab: BrowserTab, pose: Pose, here: World, muddle: Muddle) -> Set<(World, Part)> {
  box = tab.bounding_box(garden())
  plain = Tracer(Camera(pose, box.width, box.height), here, 0.0, muddle: muddle)
  foot = plain.camera.project(pedestal.foot)
  var places = List<(F64, F64)>()
  for across in -48..=48 {
    for up in 28..170 {
      x = (foot.x + 0.01 * F64(across) * foot.scale).floor() + 0.5
      places.push((x, (foot.y - 0.01 * F64(up) * foot.scale).floor() + 0.5))
    }
  }

  var rng = random.new(0)
  rng.shuffle(edit places)
  var found = Set<(World, Part)>()
  for number, (x, y) in places {
    // Few pixels of a thin keepsake are clear of its edges, so the search goes on until one is.
    if number >= 200 {
      if found.any(it => it.1 == :keepsake) { break }
      if plain.behind_weather(x, y)?.part != :keepsake { continue }
    }

    dot = plain.pixel(x, y) else continue
    expect is_close(tab.color_at(garden(), x, y), dot.color)
    if dot.part is :pedestal | :keepsake | :glory { found.add((dot.world, dot.part)) }
  }

  found
}

// Goes in among the hoops from the far side, so that an opening shows the pedestal from close by.
// Returns the pose, and the openings in between.
fn face_pedestal(tab: BrowserTab) -> (Pose, List<Opening>) {
  var pose = walking.start
  _ = walking.circle(edit pose, drag(tab, 240))
  _ = walking.circle(edit pose, drag(tab, 240))
  _ = walking.walk(edit pose, 20.0, 0.0)
  wheel(tab, 20)
  tab.set_frame_rate(30)
  tab.resize(1860, 1500)
  (pose, hoops.crossings(pose.eye, pedestal.top))
}

test "each world's keepsake shows on its pedestal, in person at the start and through an opening" {
  set_time_limit(240s)
  tab = arrive_in_a_hurry()
  is_in_person = each(true, false)
  if is_in_person { look_closely(tab) }
  (pose, way) = if is_in_person { (walking.start, List<Opening>()) } else { face_pedestal(tab) }
  expect way.is_empty() == is_in_person
  for here in World.all {
    put_in(tab, here)
    shown = here.follow(way)
    found = compare_display(tab, pose, here, Muddle.first())
    expect found.has((shown, :keepsake)) and found.all(it => it.0 == shown and it.1 != :glory)
  }
}

test "an opening follows the swaps, and shows a pedestal that's empty, changed or celebrated" {
  set_time_limit(120s)
  tab = arrive_in_a_hurry()
  (pose, way) = face_pedestal(tab)

  // The sled goes back to Snowfall, and the anchor to Overgrown in place of the drum.
  var book = Notebook()
  for world in [World.home, :snow, :jungle] {
    for opening in book.here().route_to(world) { book.cross(opening) }
    _ = book.swap()
  }

  for (shown, has_keepsake, has_glory) in [
    (World.home, false, false),
    (World.snow, true, true),
    (World.jungle, true, false),
  ] {
    here = shown.follow(way.reversed())
    put_in(tab, here)
    for opening in book.here().route_to(here) { book.cross(opening) }

    // Nothing but the muddle changes here, and that has to be enough for a repaint.
    store(tab, book)
    wait(250ms)
    found = compare_display(tab, pose, here, book.muddle)
    expect found.has((shown, :pedestal))
    expect found.has((shown, :keepsake)) == has_keepsake and found.has((shown, :glory)) == has_glory
  }
}
