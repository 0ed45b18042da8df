import test_tabs { css, wait }
import ./visitor { arrive, arrive_in_a_hurry, blueness, click_at, cross, here, settle, tally }

with test_tabs

test "the order of two crossings decides the world, and both routes are noted" {
  tab = arrive_in_a_hurry()
  cross(tab, ["low Gold", "low Ruby"])
  expect here(tab) == "Lantern Night"
  expect tab.texts(css("#behind")) == ["From home low Gold low Ruby"]
  cross(tab, ["low Ruby", "low Gold", "low Ruby", "low Gold"])
  expect here(tab) == "Sunflowers"
  expect tally(tab) == "5 of 16 gardens, 6 crossings"
  expect tab.has_text(css(".missing"), "11 gardens still to find")
  expect tab.texts(css(".entries li")) == [
    "Home The sled lies here Go",
    "Overgrown The drum lies here low Gold Go",
    "Lantern Night The prism lies here low Gold low Ruby Go",
    "Snowfall The anchor lies here low Ruby Go",
    "Sunflowers The boat lies here low Ruby low Gold Here",
  ]
}

test "a world's postcard shows that world" {
  tab = arrive_in_a_hurry()
  cross(tab, ["high Ruby"])
  home_sky = tab.color_at(css(".entries li:not(.here) canvas"), 60.0, 4.0)
  autumn_sky = tab.color_at(css(".entries li.here canvas"), 60.0, 4.0)
  expect home_sky.b > home_sky.r + 40 and autumn_sky.r > autumn_sky.b + 40

  // Each of those was painted in its own world, but these are all painted in Leaf Fall.
  tab.reload()
  expect blueness(tab, ".entries li:not(.here) canvas") > 40
  expect blueness(tab, ".entries li.here canvas") < -40
  tab.click("Map")
  expect blueness(tab, ".atlas [aria-label='Go to Home'] canvas") > 40
  expect blueness(tab, ".atlas [aria-label='Go to Leaf Fall'] canvas") < -40
}

test "Go leads from one noted world to another" {
  tab = arrive_in_a_hurry()
  cross(tab, ["high Gold", "low Azure", "low Azure", "high Ruby"])
  tab.click("Go to Crystal")
  expect tab.texts(css("#ahead")) == ["Ahead high Ruby low Azure"]
  settle(tab)
  expect here(tab) == "Crystal" and tab.is_disabled("Go to Crystal")
}

test "Go takes a passage that's on the map, and doesn't go round by home" {
  tab = arrive_in_a_hurry()

  // This loop goes out by Lantern Night and Leaf Fall, and comes home by Embers and The Flood.
  cross(tab, ["low Gold", "low Ruby", "low Gold", "low Azure", "low Ruby", "low Azure"])
  cross(tab, ["low Azure"])
  tab.click("Go to Embers")
  expect tab.texts(css("#ahead")) == ["Ahead low Ruby"]
  settle(tab)
  expect here(tab) == "Embers" and tally(tab) == "6 of 16 gardens, 8 crossings"
}

test "a long trail is retraced in reverse, even after a double click" {
  tab = arrive_in_a_hurry()
  cross(tab, ["low Gold", "low Ruby", "low Gold", "low Ruby", "low Gold", "high Ruby", "low Azure"])
  expect tab.texts(css("#behind"))
    == ["1 earlier, then low Ruby low Gold low Ruby low Gold high Ruby low Azure"]
  tab.double_click("Retrace my steps")
  expect tab.texts(css("#ahead")) == ["Ahead low Azure high Ruby low Gold +4"]
  settle(tab)
  expect here(tab) == "Home" and tally(tab) == "7 of 16 gardens, 14 crossings"
}

test "retracing from midair leads home" {
  set_time_limit(120s)
  tab = arrive()
  click_at(tab, -0.075, -0.3)
  settle(tab)
  expect here(tab) == "Blossom"
  tab.click("Retrace my steps")
  settle(tab)
  expect here(tab) == "Home" and tally(tab) == "2 of 16 gardens, 2 crossings"
}

test "a double click asks for one crossing, and Stop calls it off" {
  tab = arrive()
  tab.double_click("Go through low Gold")
  expect tab.texts(css("#ahead")) == ["Ahead low Gold"]
  wait(1s)
  tab.click("Stop")
  wait(6s)
  expect tally(tab) == "1 of 16 gardens, 0 crossings"
}

test "a double click on Stop doesn't press Retrace, which takes its place" {
  set_time_limit(120s)
  tab = arrive()
  cross(tab, ["low Gold"])
  tab.click("Go through low Ruby")
  wait(1s)
  tab.double_click("Stop")
  wait(10s)
  expect here(tab) == "Overgrown" and tally(tab) == "2 of 16 gardens, 1 crossing"
}

test "when two tabs set off at once, the first to cross stops the other" {
  set_time_limit(120s)
  (slow, quick) = (arrive(), arrive())
  quick.click("Go through low Gold")
  wait(1s)
  slow.click("Go through high Ruby")
  wait(6s)
  expect here(slow) == "Overgrown" and here(quick) == "Overgrown"
  expect tally(slow) == "2 of 16 gardens, 1 crossing"
}
