// What clicks, taps, drags, Enter and Space do on the picture.
import test_tabs { BrowserTab, TestColor, css, wait }
import ./rules/camera { Camera, Pose }
import ./rules/pedestal
import ./rules/pilot
import ./rules/space { Vec }
import ./rules/walking
import ./rules/worlds { low }
import ./saves { put_in, store_text }
import ./visitor {
  arrive, arrive_in_a_hurry, click_at, cross, garden, here, hold, is_tip_at, pixel, point, satchel,
  settle, tally, wheel,
}

with test_tabs

test "clicking a view leads to the world that its label names" {
  set_time_limit(120s)
  (x, y, name, route) = each(
    (-0.275, 0.22, "Snowfall", "low Ruby"),
    (-0.075, -0.3, "Blossom", "high Azure"),
    (0.14, 0.17, "Toadstools", "low Gold low Azure"),
    (0.0, 0.0, "The Moon", "high Azure high Ruby high Gold"),
  )
  tab = arrive()
  point(tab, x, y)
  expect tab.texts(css(".sight")) == ["{name} not yet visited {route}"]
  click_at(tab, x, y)
  wait(7s)
  expect here(tab) == name
}

test "between two of the page's pixels, a click makes just the crossings on its label" {
  set_time_limit(120s)
  x = each(580.5, 240.5, 449.5)
  tab = arrive_in_a_hurry()
  tab.resize(1280, 800, pixel_ratio: 2.0)
  wait(250ms)
  tab.point_at(garden(), x, 420.5)
  (name, way) = (tab.texts(css(".sight strong")), tab.texts(css(".sight .crossing")))
  expect x != 580.5 or (name == ["Toadstools"] and way == ["high Azure", "low Gold"])
  tab.pointer_down()
  tab.pointer_up()
  settle(tab)
  expect [here(tab)] == name and tab.texts(css("#behind .crossing")) == way
  expect tab.texts(css(".tally span")) == [way.size.with_noun("crossing", "crossings")]
}

test "keys, drags and a second click don't knock a glide off its line" {
  tab = arrive()
  point(tab, 0.0, 0.0)
  tab.double_click(garden())
  hold(tab, "a", 1s)
  tab.pointer_down()
  point(tab, 0.4, 0.2)
  tab.pointer_up()
  wait(6s)
  expect here(tab) == "The Moon"
}

test "Escape ends a glide before it reaches the hoops" {
  tab = arrive()
  click_at(tab, 0.0, 0.0)
  wait(1s)
  tab.press("escape")
  wait(6s)
  expect here(tab) == "Home"
}

test "clicking the open sky says what to do instead" {
  tab = arrive()
  click_at(tab, 0.45, -0.3)
  expect tab.has_text(css(".toast"), "Choose a view inside a hoop")
}

test "a tap travels, but an interrupted touch doesn't" {
  tab = arrive()
  (x, y) = pixel(tab, 0.0, 0.0)
  tab.finger_down(garden(), x, y)
  tab.cancel_touch()
  wait(4s)
  expect here(tab) == "Home"
  tab.tap(garden())
  wait(4s)
  expect here(tab) == "The Moon"
}

test "dragging a third of the way round puts the next hoop in the same place" {
  tab = arrive()
  point(tab, -0.35, 0.4)
  tab.pointer_down()
  point(tab, 0.35, 0.4)
  tab.pointer_up()
  point(tab, -0.275, 0.22)
  expect tab.texts(css(".sight")) == ["The Flood not yet visited low Azure"]
}

test "with reduced motion, a glide is a cut" {
  tab = arrive()
  tab.set_reduced_motion(true)
  click_at(tab, 0.0, 0.0)
  wait(500ms)
  expect here(tab) == "The Moon"
}

// Whether the sky beside the hoops has this color at this height, wherever no cloud is in the way.
fn open_sky_has(tab: BrowserTab, color: TestColor, y: F64) -> Bool {
  [-0.53, -0.5, -0.47, 0.47, 0.5, 0.53].any(x => {
    (left, top) = pixel(tab, x, y)
    sky = tab.color_at(garden(), left, top)

    // Gradients are dithered.
    (sky.r - color.r).abs() + (sky.g - color.g).abs() + (sky.b - color.b).abs() <= 6
  })
}

test "the sky that's painted in an opening is the one overhead after going there" {
  (x, y) = each((-0.075, -0.39), (0.075, -0.21), (0.2, -0.23), (0.0, -0.12))
  tab = arrive_in_a_hurry()
  wait(500ms)
  (left, top) = pixel(tab, x, y)
  seen = tab.color_at(garden(), left, top)
  expect not open_sky_has(tab, seen, y)
  click_at(tab, x, y)
  settle(tab)
  expect open_sky_has(tab, seen, y)
}

test "Enter or Space goes into the view at the middle of the picture" {
  tab = arrive_in_a_hurry()
  tab.press("tab")
  tab.press(each("enter", "space"))
  settle(tab)
  expect here(tab) == "The Moon" and tally(tab) == "4 of 16 gardens, 3 crossings"
}

test "Enter goes to the middle while the mouse rests on the sky, and the label goes there too" {
  tab = arrive_in_a_hurry()
  tab.press("tab")
  point(tab, 0.45, -0.3)
  tab.press("enter")
  settle(tab)
  expect here(tab) == "The Moon" and is_tip_at(tab, 0.0, 0.0)
}

test "holding Enter or Space down goes into one view, and not on into the next" {
  key = each("enter", "space")
  tab = arrive_in_a_hurry()
  tab.focus(garden())
  tab.key_down(key)
  settle(tab)
  tab.key_repeat(key)
  settle(tab)
  tab.key_up(key)
  settle(tab)
  expect here(tab) == "The Moon" and tally(tab) == "4 of 16 gardens, 3 crossings"
}

test "looking as far up as it goes, there's no label, and Enter is refused" {
  tab = arrive_in_a_hurry()
  tab.press("tab")
  hold(tab, "r", 2s)
  expect not tab.is_visible(css(".sight"))
  tab.press("enter")
  expect tab.has_text(css(".toast"), "There's no way there")
  wait(2s)
  expect here(tab) == "Home" and tally(tab) == "1 of 16 gardens, 0 crossings"
}

// The first opening on the level line is 19 m from the start.
test "looking as far down as it goes, Enter strolls seven meters ahead" {
  tab = arrive_in_a_hurry()
  tab.press("tab")
  hold(tab, "f", 2s)
  tab.press("enter")
  wait(2s)
  expect tally(tab) == "1 of 16 gardens, 0 crossings" and not tab.is_visible(css(".toast"))

  // These make 11.9 m, and then 12.1.
  wheel(tab, 10)
  tab.scroll_by(garden(), 0.0, -152.0)
  expect here(tab) == "Home"
  tab.scroll_by(garden(), 0.0, -16.0)
  expect here(tab) == "Overgrown"
}

// Holds each key for a frame, and sets off. Returns what the page shows then, and some of the
// ground that's painted afterward.
fn outcome(tab: BrowserTab, moves: Str, set_off: fn()) -> (Text, List<TestColor>) {
  store_text(tab, none)
  tab.reload()
  wait(500ms)
  tab.press("tab")
  for key in moves.words() { hold(tab, key, 250ms) }
  set_off()
  screen = tab.screen()
  wait(1s)
  (screen, List.filled_by(5, i => tab.color_at(garden(), 30.0 + 100.0 * F64(i), 400.0)))
}

test "wherever the keys have led, Enter and Space do what a click at the middle does" {
  set_time_limit(120s)
  moves = each("r", "f", "w w a", "d d r", "q", "e f f", "w w w w w w w w w w w r r")
  tab = arrive_in_a_hurry()
  clicked = outcome(tab, moves, () => click_at(tab, 0.0, 0.0))
  for key in ["enter", "space"] { expect outcome(tab, moves, () => tab.press(key)) == clicked }
}

test "Enter makes the same crossings whether the mouse is on the sky, the ground or a view" {
  set_time_limit(120s)
  (x, y) = each((-0.45, -0.1), (0.45, 0.35), (-0.275, 0.22), (0.0, 0.0))
  tab = arrive_in_a_hurry()
  point(tab, x, y)
  tab.press_in(garden(), "enter")
  expect tab.texts(css("#ahead")) == ["Ahead high Azure high Ruby high Gold"]
}

test "on any control that sets off, a held Enter counts as one press" {
  set_time_limit(120s)
  (control, count) =
    each((garden(), 3), ("Go through high Ruby", 1), ("Go to Home", 3), ("Retrace my steps", 3))
  tab = arrive_in_a_hurry()
  tab.press_in(garden(), "enter")
  settle(tab)
  tab.focus(control)
  tab.key_down("enter")
  for _ in 0..9 {
    wait(250ms)
    tab.key_repeat("enter")
  }

  expect tab.texts(css(".tally span")) == ["{3 + count} crossings"]
  expect not tab.is_visible(css("#ahead"))
}

// All that the page shows once a key has been held down on a control in Snowfall, and let go.
fn after_pressing(tab: BrowserTab, control: Str, key: Str) -> Text {
  tab.reload()
  put_in(tab, :snow)
  tab.focus(control)
  tab.key_down(key)
  wait(1s)
  tab.key_repeat(key)
  tab.key_up(key)
  settle(tab)
  tab.screen()
}

test "on whatever a screen reader calls a button, Space does just what Enter does" {
  set_time_limit(180s)
  tab = arrive_in_a_hurry()
  put_in(tab, :snow)
  button = ":is(button:enabled, [role=button]):not([tabindex='-1'])"
  count = tab.count(css(button))
  var names = List<Text>()
  while names.size < count {
    tab.press("tab")
    if tab.is_visible(css("{button}:focus")) { names.push(tab.name_of(css(":focus"))) }
  }

  for name in names {
    expect after_pressing(tab, name, "space") == after_pressing(tab, name, "enter")
  }
}

test "the wheel walks too, and a reload stays in the same world" {
  tab = arrive()
  wheel(tab, 22)
  reached = here(tab)
  tab.reload()
  wait(500ms)
  expect reached != "Home" and here(tab) == reached
}

test "clicking the path, or pinching, brings the hoops nearer" {
  tab = arrive_in_a_hurry()
  point(tab, 0.45, 0.1)
  expect not tab.is_visible(css(".sight"))

  // Either way is a walk of about six or seven meters.
  if each(true, false) {
    click_at(tab, 0.0, 0.49)
  } else {
    tab.finger_down(garden(), 150.0, 200.0, finger: 1)
    tab.finger_down(garden(), 250.0, 200.0, finger: 2)
    tab.finger_move(garden(), 300.0, 200.0, finger: 2)
    for finger in [1, 2] { tab.finger_up(finger: finger) }
  }

  wait(1s)
  point(tab, 0.45, 0.11)
  expect here(tab) == "Home" and tab.texts(css(".sight strong")) == ["Overgrown"]
}

// On a Mac or on Linux the menu opens at the press, and the page never hears the button come up.
test "after the browser's menu has opened, moving the mouse doesn't circle the hoops" {
  tab = arrive_in_a_hurry()
  wheel(tab, 16)
  point(tab, -0.5, 0.3)
  tab.pointer_down()
  tab.fire_event(garden(), "contextmenu")
  point(tab, 0.5, 0.3)
  expect tally(tab) == "1 of 16 gardens, 0 crossings"
}

// The ways in which a press can end with no release on the picture.
type PressEnd = release_outside | menu | interruption

test "however a press ends, the mouse then only aims, and a click goes where the label says" {
  set_time_limit(120s)
  ending = each(PressEnd.release_outside, PressEnd.menu, PressEnd.interruption)
  tab = arrive_in_a_hurry()
  if ending == :interruption {
    tab.finger_down(garden(), 450.0, 20.0)
  } else {
    tab.point_at(garden(), 450.0, 20.0)
    tab.pointer_down()
  }

  match ending {
    :release_outside => {
      // This is just off the picture, so the drag hardly turns the view.
      tab.point_at(garden(), 462.0, 20.0)
      tab.pointer_up()
    }
    :menu => tab.fire_event(garden(), "contextmenu")
    :interruption => tab.cancel_touch()
  }

  point(tab, -0.275, 0.22)
  expect tab.texts(css(".sight strong")) == ["Snowfall"]

  // The test's own mouse is still down. Letting go of it isn't a click.
  if ending == :menu { tab.pointer_up() }
  wait(1s)
  expect here(tab) == "Home"
  click_at(tab, -0.275, 0.22)
  settle(tab)
  expect here(tab) == "Snowfall"
}

// Where the pedestal shows at some height above the ground, measured as for `point`.
fn pedestal_from(pose: Pose, height: F64) -> (F64, F64) {
  spot = Camera(pose, 460.0, 420.0).project(Vec { ..pedestal.foot, z: height })
  ((spot.x - 230.0) / 420.0, spot.y / 420.0 - 0.5)
}

fn label_at(tab: BrowserTab, place: (F64, F64)) -> List<Text> {
  point(tab, place.0, place.1)
  tab.texts(css(".sight"))
}

test "a click on the pedestal swaps, but through an opening it's just part of the view" {
  set_time_limit(120s)
  tab = arrive_in_a_hurry()
  (column, sled) = (pedestal_from(walking.start, 0.5), pedestal_from(walking.start, 1.0))
  expect label_at(tab, column) == ["Take the sled"] and label_at(tab, sled) == ["Take the sled"]
  clicked = each(column, sled)
  click_at(tab, clicked.0, clicked.1)
  wait(1s)
  expect satchel(tab)[2..]
    == ["The pedestal is empty.", "You hold the sled, which belongs in Snowfall."]

  // It's still in the same place, so the wanderer hasn't moved.
  expect label_at(tab, column) == ["Leave the sled"] and label_at(tab, sled) == []

  cross(tab, ["low Ruby"])
  tab.click("Swap the sled for the anchor")
  path = pilot.through(walking.start, low(:ruby)) else panic("there's a way through")
  afar = pedestal_from(path[path.size - 1], 0.5)
  expect label_at(tab, afar) == ["Home low Ruby"]
  click_at(tab, afar.0, afar.1)
  settle(tab)
  expect here(tab) == "Home"
  expect satchel(tab) == [
    "1 of 16 returned",
    "2 crossings, perfect is 30",
    "The pedestal is empty.",
    "You hold the anchor, which belongs in The Reef.",
  ]
}

test "a double click on a keepsake takes it, and doesn't go into the view behind it" {
  tab = arrive_in_a_hurry()
  sled = pedestal_from(walking.start, 1.0)
  point(tab, sled.0, sled.1)
  tab.double_click(garden())
  wait(2s)
  expect satchel(tab)[2..]
    == ["The pedestal is empty.", "You hold the sled, which belongs in Snowfall."]
  expect here(tab) == "Home" and tally(tab) == "1 of 16 gardens, 0 crossings"
  expect not tab.is_visible(css(".toast"))
}

test "a click on a returned keepsake does nothing, and doesn't go into the view behind it" {
  tab = arrive_in_a_hurry()
  tab.click("Take the sled")
  cross(tab, ["low Ruby"])
  tab.click("Swap the sled for the anchor")
  tab.reload()
  wait(500ms)
  sunburst = pedestal_from(walking.start, 1.7)
  expect label_at(tab, sunburst) == ["The sled is back here"]
  before = tab.screen()
  click_at(tab, sunburst.0, sunburst.1)
  wait(2s)
  expect tab.screen() == before
}

test "during a glide the pedestal has no label, and a click on it changes nothing" {
  tab = arrive_in_a_hurry()
  column = pedestal_from(walking.start, 0.5)
  tab.press_in("Go through low Gold", "enter")
  for _ in 0..2 {
    expect label_at(tab, column) == []
    click_at(tab, column.0, column.1)
    wait(250ms)
  }

  settle(tab)
  expect here(tab) == "Overgrown" and satchel(tab)[3] == "Your hands are empty."
}

test "with the pedestal at the middle of the picture, Enter or Space swaps" {
  tab = arrive_in_a_hurry()
  tab.set_frame_rate(20)
  tab.press("tab")
  hold(tab, "q", 200ms)
  hold(tab, "f", 500ms)
  expect tab.texts(css(".sight")) == ["Take the sled"]
  tab.press(each("enter", "space"))
  expect tab.texts(css(".sight")) == ["Leave the sled"]
}

// Two places a hair apart, on either side of where the label changes along a line.
fn edge_between(tab: BrowserTab, from: (F64, F64), to: (F64, F64)) -> List<(F64, F64)> {
  var inside = from, outside = to
  label = label_at(tab, inside)
  expect label_at(tab, outside) != label
  for _ in 0..11 {
    halfway = ((inside.0 + outside.0) / 2.0, (inside.1 + outside.1) / 2.0)
    if label_at(tab, halfway) == label { inside = halfway } else { outside = halfway }
  }

  [inside, outside]
}

// Lets go of the mouse's button, checks what that does against the label, and undoes it.
fn expect_click_obeys_label(tab: BrowserTab) {
  (way, is_swap) =
    (tab.texts(css(".sight .crossing")), tab.texts(css(".sight")) == ["Take the sled"])
  tab.pointer_up()
  expect tab.texts(css("#ahead .crossing")) == way
  expect tab.texts(css("#swap")) == [if is_swap { "Leave the sled" } else { "Take the sled" }]
  tab.press("escape")
  if is_swap { tab.press_in(css("#swap"), "enter") }
  wait(750ms)
}

test "on either side of any edge of a view or of the pedestal, a click does what its label says" {
  set_time_limit(240s)
  from = each((0.0, 0.0), (0.14, 0.17), pedestal_from(walking.start, 0.5))
  tab = arrive_in_a_hurry()
  tab.resize(820, 420, pixel_ratio: 2.0)
  wait(250ms)
  for corner in [(-0.54, -0.48), (0.54, -0.48), (-0.54, 0.48), (0.54, 0.48)] {
    for side in 0..2 {
      label = label_at(tab, edge_between(tab, from, corner)[side])
      tab.pointer_down()
      expect tab.texts(css(".sight")) == label
      expect_click_obeys_label(tab)
    }
  }
}

test "a press takes the label back from the keyboard, so that it names what the click will do" {
  tab = arrive_in_a_hurry()
  point(tab, -0.275, 0.22)
  tab.press("tab")
  expect tab.texts(css(".sight strong")) == ["The Moon"]
  tab.pointer_down()
  expect_click_obeys_label(tab)
}
