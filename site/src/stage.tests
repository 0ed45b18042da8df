import test_tabs { css, wait }
import ./visitor { arrive, click_at, garden, here, hold, pixel, point }

with test_tabs

test "clicking a view leads to the world that its label names" {
  (x, y, name, route) = each(
    (-0.275, 0.22, "Snowfall", "low Ruby"),
    (-0.075, -0.3, "Blossom", "high Azure"),
    (0.14, 0.17, "Toadstools", "low Gold low Azure"),
    (0.0, 0.0, "The Moon", "high Azure high Ruby high Gold"),
  )
  tab = arrive()
  point(tab, x, y)
  expect tab.texts(css(".sight")) == ["{name} not yet visited {route}"]
  click_at(tab, x, y)
  wait(7s)
  expect here(tab) == name
}

test "while walking, the label says what's straight ahead" {
  tab = arrive()
  hold(tab, "w", 500ms)
  expect tab.texts(css(".sight strong")) == ["Toadstools"]
  hold(tab, "w", 5s)
  expect here(tab) == "Toadstools" and not tab.is_visible(css(".sight"))
}

test "keys, drags and a second click don't knock a glide off its line" {
  tab = arrive()
  point(tab, 0.0, 0.0)
  tab.double_click(garden())
  hold(tab, "a", 1s)
  tab.pointer_down()
  point(tab, 0.4, 0.2)
  tab.pointer_up()
  wait(6s)
  expect here(tab) == "The Moon"
}

test "Escape ends a glide before it reaches the hoops" {
  tab = arrive()
  click_at(tab, 0.0, 0.0)
  wait(1s)
  tab.press("escape")
  wait(6s)
  expect here(tab) == "Home"
}

test "clicking the open sky says what to do instead" {
  tab = arrive()
  click_at(tab, 0.45, -0.3)
  expect tab.has_text(css(".toast"), "Choose a view inside a hoop")
}

test "a tap travels, but an interrupted touch doesn't" {
  tab = arrive()
  (x, y) = pixel(tab, 0.0, 0.0)
  tab.finger_down(garden(), x, y)
  tab.cancel_touch()
  wait(4s)
  expect here(tab) == "Home"
  tab.tap(garden())
  wait(4s)
  expect here(tab) == "The Moon"
}

test "dragging a third of the way round puts the next hoop in the same place" {
  tab = arrive()
  point(tab, -0.35, 0.4)
  tab.pointer_down()
  point(tab, 0.35, 0.4)
  tab.pointer_up()
  point(tab, -0.275, 0.22)
  expect tab.texts(css(".sight")) == ["The Flood not yet visited low Azure"]
}

test "with reduced motion, a glide is a cut" {
  tab = arrive()
  tab.set_reduced_motion(true)
  click_at(tab, 0.0, 0.0)
  wait(500ms)
  expect here(tab) == "The Moon"
}
