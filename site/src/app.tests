import test_tabs { wait }
import ./visitor { arrive, garden, here, hold }

with test_tabs

test "the page opens on the blue sky of home" {
  tab = arrive()
  sky = tab.color_at(garden(), 5.0, 5.0)
  expect here(tab) == "Home" and sky.b > 200 and sky.r < 100
}

test "walking through the hoops leaves home, and walking backward returns" {
  tab = arrive()
  hold(tab, "w", 3s)
  expect here(tab) != "Home"
  hold(tab, "down", 3s)
  expect here(tab) == "Home"
}

test "the wheel walks too, and a reload stays in the same world" {
  tab = arrive()
  for _ in 0..11 { tab.scroll_by(garden(), 0.0, -160.0) }
  reached = here(tab)
  tab.reload()
  wait(500ms)
  expect reached != "Home" and here(tab) == reached
}
