import test_tabs { TestColor }
import ./visitor { arrive, arrive_in_a_hurry, garden, here, pixel }

with test_tabs

test "the page opens on the gravel path at home" {
  tab = arrive()
  (x, y) = pixel(tab, 0.0, 0.45)
  expect tab.color_at(garden(), x, y) == TestColor { r: 0xe8, g: 0xd8, b: 0xae, a: 255 }
  expect here(tab) == "Home"
}

test "random use never breaks the page" {
  set_time_limit(180s)
  arrive_in_a_hurry().run_random_steps(40)
}
