import test_tabs { BrowserTab, css, wait }
import ./saves { old_perfect_round, store_text }
import ./visitor {
  arrive_in_a_hurry, cross, cross_laps, here, lying_on_card, satchel, settle, tally,
}

with test_tabs

fn route_on(tab: BrowserTab, name: Str) -> List<Text> {
  at = tab.texts(css(".entries h3")).find(name) else panic("{name} has no card")
  tab.texts(css(".entries li:nth-child({at + 1}) .crossing"))
}

test "a loop gives each card the shorter way round, and Go from Home makes just those crossings" {
  set_time_limit(120s)
  tab = arrive_in_a_hurry()
  for _ in 0..4 { cross(tab, ["low Gold", "low Ruby"]) }
  expect here(tab) == "Home"
  expect route_on(tab, "Sunflowers") == ["low Ruby", "low Gold"]
  expect route_on(tab, "The Dunes") == ["low Ruby", "low Gold", "low Ruby"]

  // The two ways round tie here.
  route = route_on(tab, "The Sketch")
  expect route.size == 4
  tab.click("Go to The Sketch")
  settle(tab)
  expect here(tab) == "The Sketch" and tally(tab) == "8 of 16 gardens, 12 crossings"
  expect tab.texts(css("#behind .crossing")) == route
}

test "a perfect round has short routes, even if it was saved with long ones" {
  set_time_limit(120s)
  tab = arrive_in_a_hurry()
  if each(false, true) {
    store_text(tab, old_perfect_round)
    tab.reload()
  } else {
    cross_laps(tab, 4)
    tab.click("Keep wandering")
  }

  expect tally(tab) == "16 of 16 gardens, 16 crossings"
  expect tab.is_visible("You made the whole round in 16 crossings.")
  expect route_on(tab, "Crystal") == ["low Azure", "low Gold"]
  expect route_on(tab, "The Moon").size == 3 and route_on(tab, "The Sketch").size == 8

  // That save is from before there were keepsakes, and a round that takes nothing moves none.
  wait(500ms)
  expect not tab.is_visible(css(".toast"))
  expect satchel(tab)[..2] == ["0 of 16 returned", "0 crossings, perfect is 30"]
  expect lying_on_card(tab, "Snowfall") == "The anchor lies here"
  expect tab.texts(css(".entries .lying")).map(it => it.words().list()[1]).join(" ")
    == "sled drum prism kite shears kettle harp hat basket pencil boat anchor bellows rake telescope hourglass"

  // The cards are in the order that the round found them.
  for at in 0..16 {
    expect tab.count(css(".entries li:nth-child({at + 1}) .crossing")) == min(at, 16 - at)
  }

  tab.click("Map")
  expect tab.count(css(".atlas path")) == 16
}
