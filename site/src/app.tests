import test_tabs { TestColor, role }
import ./visitor {
  arrive, arrive_in_a_hurry, cross_laps, dialog_titles, garden, here, pixel, satchel, settle,
}

with test_tabs

test "the page opens on the gravel path at home" {
  tab = arrive()
  (x, y) = pixel(tab, 0.0, 0.45)
  expect tab.color_at(garden(), x, y) == TestColor { r: 0xe8, g: 0xd8, b: 0xae, a: 255 }
  expect here(tab) == "Home"
}

test "README.md's first return and perfect round go as it shows them" {
  set_time_limit(120s)
  tab = arrive_in_a_hurry()
  tab.click("Take the sled")
  expect tab.is_visible("You hold the sled, which belongs in Snowfall.")
  tab.click("Go through low Ruby")
  settle(tab)
  tab.click("Swap the sled for the anchor")
  expect satchel(tab)[..2] == ["1 of 16 returned", "1 crossing, perfect is 30"]

  for control in ["Start again", "Erase it"] { tab.click(control) }
  cross_laps(tab, 4)
  expect dialog_titles(tab) == ["Home again"]
  expect tab.has_text(role(:dialog), "came home in 16 crossings")
}

test "random use never breaks the page" {
  set_time_limit(180s)
  arrive_in_a_hurry().run_random_steps(40)
}
