// Steps and questions that the page tests share.
import test_tabs { BrowserTab, css, open_blank_tab, wait }

pub fn garden() -> Text { css("#garden") }

// Every frame is really painted, so the tests use a small window and few frames.
pub fn arrive() -> BrowserTab {
  tab = open_blank_tab()
  tab.resize(900, 500)
  tab.set_frame_rate(4)
  tab.visit("/")
  wait(500ms)
  tab
}

pub fn here(tab: BrowserTab) -> Text { tab.texts(css("#here")).join("") }

pub fn hold(tab: BrowserTab, key: Str, time: Duration) {
  tab.key_down(key)
  wait(time)
  tab.key_up(key)
}

// Points at the picture. `x` and `y` are from its middle, in heights of the picture.
pub fn point(tab: BrowserTab, x: F64, y: F64) {
  (left, top) = pixel(tab, x, y)
  tab.point_at(garden(), left, top)
}

pub fn pixel(tab: BrowserTab, x: F64, y: F64) -> (F64, F64) {
  box = tab.bounding_box(garden())
  (box.width / 2.0 + x * box.height, (0.5 + y) * box.height)
}

pub fn click_at(tab: BrowserTab, x: F64, y: F64) {
  point(tab, x, y)
  tab.pointer_down()
  tab.pointer_up()
}
