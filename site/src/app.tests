import test_tabs { css, open_tab, wait }

test "the page opens on the blue sky of home" with test_tabs {
  tab = open_tab("/")
  wait(50ms)
  sky = tab.color_at(css("#garden"), 5.0, 5.0)
  expect sky.b > 200 and sky.r < 100
}
