import test_tabs { css, wait }
import ./visitor { arrive, arrive_in_a_hurry, here, hold, point, tally }

with test_tabs

test "walking through the hoops leaves home, and walking backward returns" {
  (forward, backward) = each(("w", "down"), ("up", "s"))
  tab = arrive()
  hold(tab, forward, 3s)
  expect here(tab) != "Home"
  hold(tab, backward, 3s)
  expect here(tab) == "Home"
}

test "each key moves the view the way that the guide says" {
  set_time_limit(120s)
  (key, time, x, y, name) = each(
    ("a", 750ms, 0.0, 0.2, "Snowfall"),
    ("d", 750ms, 0.0, 0.2, "Overgrown"),
    ("q", 250ms, 0.125, 0.21, "Snowfall"),
    ("e", 250ms, -0.1, 0.15, "Overgrown"),
    ("left", 250ms, 0.125, 0.21, "Snowfall"),
    ("right", 250ms, -0.1, 0.15, "Overgrown"),
    ("r", 500ms, 0.0, 0.05, "Blossom"),
    ("f", 250ms, 0.0, -0.2, "The Moon"),
  )
  tab = arrive_in_a_hurry()
  hold(tab, key, time)
  point(tab, x, y)
  expect tab.texts(css(".sight strong")) == [name]
}

test "Ctrl or Alt stops a walk, until W is let go and held again" {
  set_time_limit(120s)
  modifier = each("control", "alt")
  tab = arrive()
  tab.key_down("w")
  wait(500ms)
  hold(tab, modifier, 5s)
  expect here(tab) == "Home" and tally(tab) == "1 of 16 gardens, 0 crossings"
  wait(5s)
  expect here(tab) == "Home" and tally(tab) == "1 of 16 gardens, 0 crossings"

  tab.key_up("w")
  hold(tab, "w", 5s)
  expect here(tab) == "Toadstools"
}

test "hiding the tab stops a walk, though W's release is never reported" {
  tab = arrive()
  tab.key_down("w")
  wait(500ms)
  tab.hide()
  tab.show()
  wait(6s)
  expect here(tab) == "Home" and tally(tab) == "1 of 16 gardens, 0 crossings"
}
