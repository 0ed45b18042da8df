import test_tabs { TestColor, css, wait }
import ./visitor { arrive, arrive_in_a_hurry, cross, garden, here, hold, pixel, tally }

with test_tabs

test "the page opens on the gravel path at home" {
  tab = arrive()
  (x, y) = pixel(tab, 0.0, 0.45)
  expect tab.color_at(garden(), x, y) == TestColor { r: 0xe8, g: 0xd8, b: 0xae, a: 255 }
  expect here(tab) == "Home"
}

test "walking through the hoops leaves home, and walking backward returns" {
  (forward, backward) = each(("w", "down"), ("up", "s"))
  tab = arrive()
  hold(tab, forward, 3s)
  expect here(tab) != "Home"
  hold(tab, backward, 3s)
  expect here(tab) == "Home"
}

test "the wheel walks too, and a reload stays in the same world" {
  tab = arrive()
  for _ in 0..11 { tab.scroll_by(garden(), 0.0, -160.0) }
  reached = here(tab)
  tab.reload()
  wait(500ms)
  expect reached != "Home" and here(tab) == reached
}

test "on a phone, a long trail stays on the screen and below the hoops" {
  tab = arrive_in_a_hurry()
  tab.resize(390, 800)
  cross(tab, ["low Gold", "low Ruby", "low Gold", "low Ruby", "low Gold", "high Azure"])
  slip = tab.bounding_box(css(".trail"))
  expect slip.x >= 0.0 and slip.x + slip.width <= 390.0 and slip.height < 60.0
  expect not tab.overflows_horizontally(css("html, aside, .trail"))
}

test "a saved notebook that can't be read gives a fresh one" {
  tab = arrive_in_a_hurry()
  tab.store(:local, "notebook", "[oops")
  tab.reload()
  cross(tab, ["low Ruby"])
  expect here(tab) == "Snowfall"
}

test "random use never breaks the page" {
  set_time_limit(180s)
  arrive_in_a_hurry().run_random_steps(40)
}

test "a saved trail that ends in a world with no entry gives a fresh notebook" {
  tab = arrive_in_a_hurry()
  cross(tab, ["low Ruby"])
  saved = tab.stored(:local, "notebook") else panic("the crossing was saved")
  tab.store(:local, "notebook", saved.replace(`"trail":[{"hoop":"ruby"`, `"trail":[{"hoop":"gold"`))
  tab.reload()
  expect here(tab) == "Home" and tally(tab) == "1 of 16 gardens, 0 crossings"
}
