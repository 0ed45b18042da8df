import test_tabs { TestColor, wait }
import ./visitor { arrive, garden, here, hold, pixel }

with test_tabs

test "the page opens on the gravel path at home" {
  tab = arrive()
  (x, y) = pixel(tab, 0.0, 0.45)
  expect tab.color_at(garden(), x, y) == TestColor { r: 0xe8, g: 0xd8, b: 0xae, a: 255 }
  expect here(tab) == "Home"
}

test "walking through the hoops leaves home, and walking backward returns" {
  tab = arrive()
  hold(tab, "w", 3s)
  expect here(tab) != "Home"
  hold(tab, "down", 3s)
  expect here(tab) == "Home"
}

test "the wheel walks too, and a reload stays in the same world" {
  tab = arrive()
  for _ in 0..11 { tab.scroll_by(garden(), 0.0, -160.0) }
  reached = here(tab)
  tab.reload()
  wait(500ms)
  expect reached != "Home" and here(tab) == reached
}
