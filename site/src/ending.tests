import test_tabs { css, role, wait }
import ./visitor { arrive, arrive_in_a_hurry, blueness, cross, garden, here, settle, tally }

with test_tabs

const lap: [Str; 4] = ["low Gold", "low Ruby", "low Gold", "low Azure"]

test "the round ends at home, is celebrated once, and is remembered" {
  set_time_limit(120s)
  (detour, verdict) =
    each((0, "16 crossings. That's a perfect round"), (2, "18 crossings. It can be done in 16."))
  tab = arrive_in_a_hurry()
  for _ in 0..detour { cross(tab, ["high Gold"]) }
  for _ in 0..3 { cross(tab, lap) }
  cross(tab, lap[..3])
  expect tab.is_visible("That's every garden. Now find your way home.")
  expect not tab.is_visible(role(:dialog))

  cross(tab, lap[3..])
  expect tab.has_text(role(:dialog), verdict) and tab.count(css("dialog li")) == 16
  autumn = tab.texts(css("dialog li")).find("Leaf Fall") else panic("every world is listed")
  expect blueness(tab, "dialog li:nth-child(1) canvas") > 40
  expect blueness(tab, "dialog li:nth-child({autumn + 1}) canvas") < -40
  tab.click("Keep wandering")
  cross(tab, ["low Gold", "low Gold"])
  expect not tab.is_visible(role(:dialog))
  tab.reload()
  expect tab.is_visible("You made the whole round in {16 + detour} crossings.")
}

test "a key that's still held from the last glide doesn't close the welcome, but a new press does" {
  set_time_limit(120s)
  key = each("enter", "space")
  tab = arrive_in_a_hurry()
  for _ in 0..3 { cross(tab, lap) }

  // This ends in Cloudtop, from which the view at the middle leads home.
  cross(tab, lap[..3] + ["low Ruby", "low Gold"])
  tab.reload()
  wait(500ms)
  tab.focus(garden())
  tab.key_down(key)
  settle(tab)
  wait(500ms)
  tab.key_repeat(key)
  tab.key_up(key)
  expect tab.is_visible(role(:dialog))

  tab.key_down(key)
  tab.key_repeat(key)
  tab.key_up(key)
  expect not tab.is_visible(role(:dialog))
}

test "a hint leads somewhere new" {
  tab = arrive_in_a_hurry()
  cross(tab, ["low Gold", "low Gold"])
  expect not tab.is_visible(css("#hint"))
  tab.click("Hints")
  expect tab.texts(css("#hint")) == ["Try high Gold"]
}

test "starting again asks first, and drops a glide that's under way" {
  set_time_limit(120s)
  tab = arrive()
  cross(tab, ["low Ruby"])
  tab.click("Start again")
  tab.click("Cancel")
  expect here(tab) == "Snowfall"

  tab.click("Go through high Gold")
  tab.click("Start again")
  tab.click("Erase it")
  wait(8s)
  expect here(tab) == "Home" and tally(tab) == "1 of 16 gardens, 0 crossings"
}
