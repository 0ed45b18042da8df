import test_tabs { BrowserTab, css, role, wait }
import ./rules/notebook { Notebook }
import ./rules/worlds { low }
import ./saves { store }
import ./visitor {
  arrive, arrive_in_a_hurry, blueness, cross, cross_laps, dialog_titles, figures, follow_hints,
  garden, heard, here, perfect_lap, satchel, settle, tally, tidy_up,
}

with test_tabs

test "the round ends at home, is celebrated once, and is remembered" {
  set_time_limit(120s)
  (detour, verdict) =
    each((0, "16 crossings. That's a perfect round"), (2, "18 crossings. It can be done in 16."))
  tab = arrive_in_a_hurry()
  for _ in 0..detour { cross(tab, ["high Gold"]) }
  cross_laps(tab, 3)
  cross(tab, perfect_lap[..3])
  expect tab.is_visible("That's every garden. Now find your way home.")
  expect not tab.is_visible(role(:dialog))

  cross(tab, perfect_lap[3..])
  expect tab.has_text(role(:dialog), verdict) and tab.count(css("dialog li")) == 16
  autumn = tab.texts(css("dialog li")).find("Leaf Fall") else panic("every world is listed")
  expect blueness(tab, "dialog li:nth-child(1) canvas") > 40
  expect blueness(tab, "dialog li:nth-child({autumn + 1}) canvas") < -40
  tab.click("Keep wandering")
  cross(tab, ["low Gold", "low Gold"])
  expect not tab.is_visible(role(:dialog))
  tab.reload()
  expect tab.is_visible("You made the whole round in {16 + detour} crossings.")
}

test "a key that's still held from the last glide doesn't close the welcome, but a new press does" {
  set_time_limit(120s)
  key = each("enter", "space")
  tab = arrive_in_a_hurry()
  cross_laps(tab, 3)

  // This ends in Cloudtop, from which the view at the middle leads home.
  cross(tab, perfect_lap[..3] + ["low Ruby", "low Gold"])
  tab.reload()
  wait(500ms)
  tab.focus(garden())
  tab.key_down(key)
  settle(tab)
  wait(500ms)
  tab.key_repeat(key)
  tab.key_up(key)
  expect tab.is_visible(role(:dialog))

  tab.key_down(key)
  tab.key_repeat(key)
  tab.key_up(key)
  expect not tab.is_visible(role(:dialog))
}

test "a round whose last crossing is taken back is unfinished, and is welcomed home again" {
  set_time_limit(120s)
  tab = arrive_in_a_hurry()
  cross_laps(tab, 4)
  tab.click("Keep wandering")
  tab.press_in("Take it back", "enter")
  expect tab.is_visible("That's every garden. Now find your way home.")
  cross(tab, perfect_lap[3..])
  expect tab.has_text(role(:dialog), "16 crossings. That's a perfect round")
}

test "a hint leads somewhere new" {
  tab = arrive_in_a_hurry()
  cross(tab, ["low Gold", "low Gold"])
  expect not tab.is_visible(css("#hint"))
  tab.click("Hints")
  expect tab.texts(css("#hint")) == ["Try high Gold"]
}

test "starting again asks first, and drops a glide that's under way" {
  set_time_limit(120s)
  tab = arrive()
  cross(tab, ["low Ruby"])
  tab.click("Start again")
  tab.click("Cancel")
  expect here(tab) == "Snowfall"

  tab.click("Go through high Gold")
  tab.click("Start again")
  tab.click("Erase it")
  wait(8s)
  expect here(tab) == "Home" and tally(tab) == "1 of 16 gardens, 0 crossings"
}

test "the welcome home stays open if a new notebook is called off, and goes with the old one" {
  set_time_limit(120s)
  tab = arrive_in_a_hurry()
  cross_laps(tab, 4)
  tab.click("Start a new notebook")
  tab.click("Cancel")
  expect dialog_titles(tab) == ["Home again"] and tally(tab) == "16 of 16 gardens, 16 crossings"

  tab.click("Start a new notebook")
  tab.click("Erase it")
  expect not tab.is_visible(role(:dialog)) and tab.is_disabled("Take it back")
  expect here(tab) == "Home" and tally(tab) == "1 of 16 gardens, 0 crossings"
}

const tidied = "Everything in its place"

test "crossings before the first taking don't count, and from The Moon the hints are perfect" {
  set_time_limit(240s)
  tab = arrive_in_a_hurry()
  tab.press_in(garden(), "enter")
  settle(tab)
  tab.click("Take the rake")
  expect tally(tab) == "4 of 16 gardens, 3 crossings"
  expect satchel(tab)[1] == "0 crossings, perfect is 30"
  expect not tab.is_visible("Muddle them again")
  tab.click("Hints")
  expect tidy_up(tab) == "Leave the telescope" and here(tab) == "The Moon"
  expect dialog_titles(tab) == [tidied] and figures(tab) == ["30", "30", "0 over perfect"]
}

test "the welcome home comes first, and then the last return, which stops the count" {
  set_time_limit(240s)
  tab = arrive_in_a_hurry()
  tab.click("Take the sled")
  cross(tab, ["low Gold", "low Gold"])
  tab.click("Hints")
  _ = follow_hints(tab)
  expect dialog_titles(tab) == ["Home again"]
  expect tab.has_text(role(:dialog), "came home in 32 crossings")
  tab.click("Keep wandering")
  expect follow_hints(tab) == "Leave the kettle" and here(tab) == "Home"
  expect dialog_titles(tab) == [tidied] and figures(tab) == ["32", "30", "2 over perfect"]

  tab.click("Keep wandering")
  cross(tab, ["low Gold", "low Gold"])
  tab.reload()
  expect satchel(tab)[..2] == ["16 of 16 returned", "32 crossings, perfect is 30"]
  expect tab.is_visible("Your best: 2 over perfect") and dialog_titles(tab) == []
  expect not tab.is_visible("Hints")
}

// The game above, with only the kettle still to leave at Home.
fn store_nearly_tidy(tab: BrowserTab) {
  var book = Notebook()
  _ = book.swap()
  for _ in 0..2 { book.cross(low(:gold)) }
  while book.finished_in is none and book.hint() is some(hint) {
    if hint is :go(way) { book.cross(way[0]) } else { _ = book.swap() }
  }

  store(tab, book)
  wait(250ms)
}

// All that the notebook says of the round.
fn round(tab: BrowserTab) -> List<Text> {
  cards = tab.texts(css(".entries h3, .entries .route, .advice p, #here"))
  tab.click("Map")
  passages = tab.texts(css(".atlas path"))
  count = tab.count(css(".atlas path"))
  tab.click("Routes")
  cards + passages + [tally(tab), "{count}"]
}

test "a new muddle resets only the keepsakes, and the best outlasts Start again" {
  set_time_limit(240s)
  tab = arrive_in_a_hurry()
  store_nearly_tidy(tab)
  before = round(tab)
  tab.click("Leave the kettle")
  wait(1s)
  tab.click(css("dialog button", text: "Muddle them again"))
  expect dialog_titles(tab) == [] and round(tab) == before
  cross(tab, ["low Ruby"])
  [returned, count, _, held] = satchel(tab) else panic("the notebook has four lines")
  expect returned == "0 of 16 returned" and held == "Your hands are empty."
  perfect = count.strip_prefix("0 crossings, perfect is ") else panic("the count waits")

  tab.click("Hints")
  _ = follow_hints(tab)
  expect dialog_titles(tab) == [tidied] and figures(tab) == [perfect, perfect, "0 over perfect"]
  tab.click("Keep wandering")
  tab.click("Start again")
  tab.click("Erase it")
  expect satchel(tab)[1..3] == ["0 crossings, perfect is 30", "The sled lies here."]
  expect tab.is_visible("Your best: 0 over perfect")
}

test "a screen reader is told of a new muddle, and of its perfect count" {
  set_time_limit(240s)
  tab = arrive_in_a_hurry()
  for control in ["Take the sled", "Hints"] { tab.click(control) }
  _ = tidy_up(tab)
  expect dialog_titles(tab) == [tidied]
  tab.click(css("dialog button", text: "Muddle them again"))
  perfect = satchel(tab)[1].strip_prefix("0 crossings, perfect is ") else panic("the count waits")
  expect heard(tab) == "The keepsakes are muddled again. The perfect count is {perfect}."
}

test "the notebook offers a new muddle from then on, and asks before one that's begun is lost" {
  set_time_limit(120s)
  tab = arrive_in_a_hurry()
  store_nearly_tidy(tab)
  tab.double_click("Leave the kettle")
  expect dialog_titles(tab) == [tidied]
  tab.press("escape")

  var muddles = Set<Text>()
  for _ in 0..3 {
    tab.press_in("Muddle them again", "enter")
    muddles.add(tab.texts(css(".entries .lying")).join(", "))
  }

  expect muddles.size == 3
  tab.press_in(css("#swap"), "enter")
  for (answer, is_still_held) in [("Cancel", true), ("Give it up", false)] {
    tab.press_in("Muddle them again", "enter")
    tab.press_in(answer, "enter")
    expect tab.has_text(css("#held"), "You hold") == is_still_held
  }
}

test "the last return opens its dialog in one tab, until another muddles them again" {
  set_time_limit(120s)
  (tab, other) = (arrive_in_a_hurry(), arrive_in_a_hurry())
  store_nearly_tidy(tab)
  tab.click("Leave the kettle")
  wait(250ms)
  expect dialog_titles(tab) == [tidied] and dialog_titles(other) == []
  other.click("Muddle them again")
  wait(250ms)
  expect dialog_titles(tab) == [] and satchel(tab) == satchel(other)
}
