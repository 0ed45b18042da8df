import test_tabs { css, wait }
import ./saves { old_perfect_round, saved_text, store_text }
import ./visitor {
  arrive, arrive_in_a_hurry, cross, follow_hint, garden, heard, here, lying_on_card, satchel,
  settle,
}

with test_tabs

const untouched: List<Text> = [
  "0 of 16 returned",
  "0 crossings, perfect is 30",
  "The sled lies here.",
  "Your hands are empty.",
]

test "the sled is taken at Home and returned in Snowfall, where it stays" {
  tab = arrive_in_a_hurry()
  expect satchel(tab) == untouched
  tab.click("Take the sled")
  expect satchel(tab)[2..]
    == ["The pedestal is empty.", "You hold the sled, which belongs in Snowfall."]
  expect heard(tab) == "You took the sled, which belongs in Snowfall. 0 of 16 returned."

  cross(tab, ["low Ruby"])
  tab.press_in("Swap the sled for the anchor", "enter")
  expect heard(tab)
    == "You returned the sled. You took the anchor, which belongs in The Reef. 1 of 16 returned."
  expect tab.is_focused(css("#swap")) and tab.is_disabled("Nothing to swap here")
  tab.press("enter")
  for page in ["Map", "Guide", "Routes"] {
    tab.click(page)
    expect tab.is_visible("The keepsakes") == (page == "Guide")
    expect satchel(tab) == [
      "1 of 16 returned",
      "1 crossing, perfect is 30",
      "The sled is back here.",
      "You hold the anchor, which belongs in The Reef.",
    ]
  }
}

test "the shears are spoken of in the plural, held or returned" {
  tab = arrive_in_a_hurry()
  cross(tab, ["low Gold", "low Ruby", "low Gold", "low Azure"])
  tab.click("Take the shears")
  expect satchel(tab)[3] == "You hold the shears, which belong in Overgrown."
  cross(tab, ["low Gold", "low Ruby", "low Azure"])
  tab.press_in(css("#swap"), "enter")
  expect satchel(tab)[..3]
    == ["1 of 16 returned", "3 crossings, perfect is 30", "The shears are back here."]
}

test "Retrace brings along what's held, and a reload and a second tab show the same" {
  set_time_limit(120s)
  (tab, other) = (arrive_in_a_hurry(), arrive_in_a_hurry())
  tab.click("Take the sled")
  cross(tab, ["low Gold"])
  tab.click("Swap the sled for the drum")
  tab.click("Retrace my steps")
  settle(tab)
  tab.click("Leave the drum")
  expect heard(tab) == "You left the drum. 0 of 16 returned."
  tab.reload()
  for it in [tab, other] {
    expect satchel(it) == [
      "0 of 16 returned",
      "2 crossings, perfect is 30",
      "The drum lies here.",
      "Your hands are empty.",
    ]
    expect lying_on_card(it, "Home") == "The drum lies here"
    expect lying_on_card(it, "Overgrown") == "The sled lies here"
  }
}

test "nothing can be swapped until a glide has landed" {
  set_time_limit(120s)
  tab = arrive()
  tab.click("Take the sled")
  tab.press_in(garden(), "enter")
  var frames_after_crossing = 0
  while tab.is_disabled(css("#swap")) {
    tab.press_in(css("#swap"), "enter")
    if here(tab) == "The Moon" { frames_after_crossing += 1 }
    wait(250ms)
  }

  expect frames_after_crossing > 1 and here(tab) == "The Moon"
  expect satchel(tab) == [
    "0 of 16 returned",
    "3 crossings, perfect is 30",
    "The rake lies here.",
    "You hold the sled, which belongs in Snowfall.",
  ]
  expect lying_on_card(tab, "Home") == "The pedestal is empty"
  expect lying_on_card(tab, "Blossom") == "The hat lies here"
  expect lying_on_card(tab, "Embers") == "The shears lie here"

  // The map has no way to Snowfall, but the hint does.
  tab.set_reduced_motion(true)
  tab.click("Hints")
  expect tab.count(css("#hint .crossing")) == 2 and not tab.is_visible("Go to Snowfall")
  follow_hint(tab)
  expect here(tab) == "Snowfall" and tab.texts(css("#hint")) == ["Swap the sled for the anchor"]
}

test "nothing can be swapped between the glides of a route" {
  tab = arrive_in_a_hurry()
  for opening in ["low Gold", "low Ruby"] { tab.press_in("Go through {opening}", "enter") }
  while here(tab) != "Lantern Night" {
    tab.press_in(css("#swap"), "enter")
    wait(250ms)
  }

  expect satchel(tab) == untouched[..2] + ["The prism lies here.", "Your hands are empty."]
}

test "a double click makes one swap, and Start again is then offered, which undoes it" {
  tab = arrive_in_a_hurry()
  expect not tab.is_visible("Start again")
  tab.double_click("Take the sled")
  expect tab.is_visible("Leave the sled")
  if each(false, true) { tab.press_in("Leave the sled", "enter") }
  wait(1s)
  tab.click("Start again")
  tab.click("Erase it")
  expect satchel(tab) == untouched and not tab.is_visible("Start again")
}

test "a tab that hasn't heard of another's swap yet can't take the same keepsake" {
  tab = arrive_in_a_hurry()
  tab.click("Take the sled")
  taken = saved_text(tab)
  tab.press_in("Leave the sled", "enter")
  store_text(tab, taken, is_heard: false)
  tab.press_in("Take the sled", "enter")
  expect satchel(tab) == untouched and heard(tab) == "You left the sled. 0 of 16 returned."
}

test "a swap in one tab stops another's glide, and is only announced where it was made" {
  set_time_limit(120s)
  (gliding, swapping) = (arrive(), arrive())
  gliding.click("Take the sled")
  gliding.click("Go through low Gold")
  wait(500ms)
  swapping.click("Leave the sled")
  wait(6s)
  for tab in [gliding, swapping] { expect satchel(tab) == untouched and here(tab) == "Home" }
  expect heard(gliding) == "" and heard(swapping) == "You left the sled. 0 of 16 returned."
}

test "once every garden is visited, empty hands get a hint to the nearest stray keepsake" {
  tab = arrive_in_a_hurry()
  store_text(tab, old_perfect_round)
  tab.click("Hints")
  expect tab.texts(css("#hint")) == ["Take the sled"]
  for _ in 0..3 { follow_hint(tab) }

  // With the anchor left at Home, the hand is empty in a garden that has nothing to take.
  cross(tab, ["low Ruby"])
  tab.press_in("Leave the anchor", "enter")
  cross(tab, ["low Ruby"])
  expect tab.count(css("#hint .crossing")) == 1
  follow_hint(tab)
  expect tab.has_text(css("#hint"), "Take the")
  expect tab.is_visible("You made the whole round in 16 crossings.")
}
