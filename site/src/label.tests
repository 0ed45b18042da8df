// Whom the label follows, and where it's drawn.
import test_tabs { css, wait }
import ./visitor {
  arrive, arrive_in_a_hurry, click_at, garden, here, is_tip_at, point, settle, wheel,
}

with test_tabs

test "looking back from another world, the label names home and the reversed route" {
  tab = arrive_in_a_hurry()
  click_at(tab, 0.0, 0.0)
  settle(tab)
  expect tab.texts(css(".sight")) == ["Home high Gold high Ruby high Azure"]
}

test "while walking forward, the label names the level line, and the walk gets there" {
  key = each("w", "up")
  tab = arrive()
  tab.key_down(key)
  wait(500ms)
  expect tab.texts(css(".sight")) == ["Toadstools not yet visited low Gold low Azure"]
  expect is_tip_at(tab, 0.0, 0.205)
  wait(5s)
  expect here(tab) == "Toadstools" and not tab.is_visible(css(".sight"))
}

test "with any other key, and once W is let go, the label names the middle of the picture" {
  set_time_limit(120s)
  tab = arrive_in_a_hurry()

  // From this near, a frame's turn still leaves a view at the middle.
  wheel(tab, 12)
  for key in ["w", "s", "up", "down", "a", "d", "q", "e", "r", "f"] {
    tab.key_down(key)
    wait(250ms)
    expect is_tip_at(tab, 0.0, 0.0) == (key is not "w" | "up")
    tab.key_up(key)
    expect is_tip_at(tab, 0.0, 0.0)
    label = tab.texts(css(".sight"))
    point(tab, 0.0, 0.0)
    expect tab.texts(css(".sight")) == label
  }
}

test "Tab shows the label at the middle of the picture, for as long as the focus is there" {
  tab = arrive_in_a_hurry()
  point(tab, -0.275, 0.22)
  for (onto, away) in [("tab", "tab"), ("shift+tab", "tab")] {
    tab.press(onto)
    expect tab.texts(css(".sight")) == ["The Moon not yet visited high Azure high Ruby high Gold"]
    expect tab.is_focused(garden()) and is_tip_at(tab, 0.0, 0.0)
    tab.press(away)
    expect not tab.is_visible(css(".sight"))
  }
}

test "the focus that comes with a press leaves the label at the mouse, and gives a finger none" {
  tab = arrive_in_a_hurry()
  if each(true, false) {
    point(tab, -0.275, 0.22)
    tab.pointer_down()
    expect tab.texts(css(".sight strong")) == ["Snowfall"]
  } else {
    tab.finger_down(garden(), 450.0, 20.0)
    tab.finger_up()
    expect not tab.is_visible(css(".sight"))
  }

  expect tab.is_focused(garden())
}

test "the label of a view at the picture's right edge isn't cut off" {
  tab = arrive_in_a_hurry()
  wheel(tab, 16)
  tab.point_at(garden(), 455.0, 200.0)
  label = tab.bounding_box(css(".sight"))
  expect tab.texts(css(".sight")) == ["Toadstools not yet visited low Gold low Azure"]
  expect label.x + label.width <= tab.bounding_box(garden()).width
}

test "wherever the pointer is, its label is wholly in the picture, and over it or under it" {
  set_time_limit(120s)
  (width, height) = each((820, 420), (360, 640))
  tab = arrive_in_a_hurry()
  wheel(tab, 20)
  tab.resize(width, height)
  wait(250ms)
  picture = tab.bounding_box(garden())
  for x in [1.0, 60.0, picture.width / 2.0, picture.width - 60.0, picture.width - 1.0] {
    for y in [1.0, 89.0, 91.0, picture.height * 0.7] {
      tab.point_at(garden(), x, y)
      label = tab.bounding_box(css(".sight"))
      expect 0.0 <= label.x <= x <= label.x + label.width <= picture.width
      expect 0.0 <= label.y and label.y + label.height <= picture.height
    }
  }
}
