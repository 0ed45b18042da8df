import test_tabs { BrowserTab, becomes_true, css, wait }
import ./saves { put_in }
import ./visitor {
  arrive, arrive_in_a_hurry, click_at, drag, garden, here, pixel, point, settle, tally, wheel,
}

with test_tabs

// Views through low Gold and low Azure, and through high Azure, low Gold and high Ruby. Their
// crossings are over three meters apart, so a frame falls between each and the next.
const through_two = (0.04, 0.23)
const through_three = (0.13, 0.0)

// Clicks a view, and lets the glide run until it has got as far as this world.
fn glide_until(view: (F64, F64), world: Str) -> BrowserTab {
  tab = arrive()
  click_at(tab, view.0, view.1)
  wait(500ms)
  tab.set_frame_rate(8)
  expect becomes_true(5s, () => here(tab) == world)
  tab.set_frame_rate(4)
  expect tab.is_visible(css("#ahead"))
  tab
}

test "Escape or Stop between two crossings stays in that world, and Retrace leads home" {
  set_time_limit(120s)
  (view, world, count, is_by_key) = each(
    (through_two, "Overgrown", 1, true),
    (through_two, "Overgrown", 1, false),
    (through_three, "Blossom", 1, false),
    (through_three, "Toadstools", 2, true),
  )
  tab = glide_until(view, world)
  if is_by_key { tab.press("escape") } else { tab.click("Stop") }
  expect not tab.is_visible(css("#ahead"))
  wait(4s)
  expect here(tab) == world and tab.count(css("#behind .crossing")) == count

  tab.set_reduced_motion(true)
  tab.click("Retrace my steps")
  settle(tab)
  expect here(tab) == "Home" and tally(tab) == "{count + 1} of 16 gardens, {2 * count} crossings"
}

// The worlds that are clicked on were read off screenshots of those moments.
test "clicking another view between two crossings leads to the world that shows there" {
  set_time_limit(120s)
  (view, world, x, y, clicked, total) = each(
    (through_two, "Overgrown", -0.45, 0.02, "Lantern Night", "3 of 16 gardens, 2 crossings"),
    (through_two, "Overgrown", -0.07, -0.36, "The Moon", "4 of 16 gardens, 3 crossings"),
    (through_three, "Blossom", 0.4, 0.1, "Toadstools", "3 of 16 gardens, 2 crossings"),
    (through_three, "Toadstools", 0.4, 0.4, "Toadstools", "3 of 16 gardens, 2 crossings"),
  )
  tab = glide_until(view, world)
  click_at(tab, x, y)
  wait(4s)
  expect not tab.is_visible(css("#ahead"))
  expect here(tab) == clicked and tally(tab) == total
}

test "Go between two crossings starts from the world that the glide has got to" {
  set_time_limit(120s)
  tab = glide_until(through_three, "Toadstools")
  tab.press_in("Go to Blossom", "enter")
  tab.set_reduced_motion(true)
  settle(tab)
  expect here(tab) == "Blossom" and tally(tab) == "3 of 16 gardens, 3 crossings"
}

// There's one frame between two glides, and this pinch would walk right through the hoops in it.
test "a pinch between the glides of a route doesn't change where it ends" {
  tab = arrive_in_a_hurry()
  for opening in ["low Gold", "low Ruby"] { tab.press_in("Go through {opening}", "enter") }
  tab.finger_down(garden(), 100.0, 200.0, finger: 1)
  tab.finger_down(garden(), 105.0, 200.0, finger: 2)
  expect becomes_true(5s, () => here(tab) == "Overgrown")
  tab.finger_move(garden(), 450.0, 200.0, finger: 2)
  for finger in [1, 2] { tab.finger_up(finger: finger) }
  settle(tab)
  expect here(tab) == "Lantern Night" and tally(tab) == "3 of 16 gardens, 2 crossings"
}

test "a drag that circles among the hoops makes the crossing on its way" {
  (from, to, world) = each((-0.5, 0.5, "Snowfall"), (0.5, -0.5, "Overgrown"))
  tab = arrive_in_a_hurry()
  wheel(tab, 16)
  expect here(tab) == "Home"
  point(tab, from, 0.3)
  tab.pointer_down()
  point(tab, to, 0.3)
  tab.pointer_up()
  expect here(tab) == world
}

// Each of these lines passes two or three centimeters from a rim's edge, eighteen meters ahead.
test "a walker is stopped just when a rim is painted straight ahead" {
  set_time_limit(120s)
  (pixels, is_blocked) = each((82, false), (86, true), (116, true), (119, false))
  tab = arrive_in_a_hurry()
  _ = drag(tab, pixels)
  wheel(tab, 15)

  // Only the rims look the same in every world.
  (x, horizon) = pixel(tab, 0.0, 0.205)
  colors = [World.embers, :home].map(world => {
    put_in(tab, world)
    tab.color_at(garden(), x, horizon)
  })

  expect (colors[0] == colors[1]) == is_blocked

  tab.key_down("w")
  wait(250ms)
  seen = tab.texts(css(".sight strong")).join("")
  wait(3s)
  expect seen != "Home" and here(tab) == if is_blocked { "Home" } else { seen }
}
