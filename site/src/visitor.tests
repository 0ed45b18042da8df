// Steps and questions that the page tests share. Those about saved notebooks are in saves.tests.
import test_tabs { BrowserTab, becomes_true, css, open_blank_tab, wait }

pub fn garden() -> Text { css("#garden") }

// Every frame is really painted, so the tests use a small window and few frames.
pub fn arrive() -> BrowserTab {
  tab = open_blank_tab()
  tab.resize(820, 420)
  tab.set_frame_rate(4)
  tab.visit("/")
  wait(500ms)
  tab
}

pub fn here(tab: BrowserTab) -> Text { tab.texts(css("#here")).join("") }

pub fn hold(tab: BrowserTab, key: Str, time: Duration) {
  tab.key_down(key)
  wait(time)
  tab.key_up(key)
}

// Points at the picture. `x` and `y` are from its middle, in heights of the picture.
pub fn point(tab: BrowserTab, x: F64, y: F64) {
  (left, top) = pixel(tab, x, y)
  tab.point_at(garden(), left, top)
}

pub fn pixel(tab: BrowserTab, x: F64, y: F64) -> (F64, F64) {
  box = tab.bounding_box(garden())
  (box.width / 2.0 + x * box.height, (0.5 + y) * box.height)
}

pub fn click_at(tab: BrowserTab, x: F64, y: F64) {
  point(tab, x, y)
  tab.pointer_down()
  tab.pointer_up()
}

// With reduced motion, each crossing takes three frames and not several seconds.
pub fn arrive_in_a_hurry() -> BrowserTab {
  tab = arrive()
  tab.set_reduced_motion(true)
  tab
}

pub fn cross(tab: BrowserTab, openings: [Str]) {
  for opening in openings { tab.press_in("Go through {opening}", "enter") }
  settle(tab)
}

pub fn settle(tab: BrowserTab) {
  expect becomes_true(60s, () => not tab.is_visible(css("#ahead")))
}

pub fn tally(tab: BrowserTab) -> Text { tab.texts(css(".tally strong, .tally span")).join(", ") }

// Walks ahead by the wheel, which takes at most two meters at a time.
pub fn wheel(tab: BrowserTab, meters: Int) {
  for done in 0..meters.abs() by 2 {
    tab.scroll_by(
      garden(),
      0.0,
      F64(min(meters.abs() - done, 2)) * if meters > 0 { -80.0 } else { 80.0 },
    )
  }
}

// Drags to the right by some pixels, and returns the angle that this should circle the hoops by.
pub fn drag(tab: BrowserTab, pixels: Int) -> F64 {
  tab.point_at(garden(), 20.0, 300.0)
  tab.pointer_down()
  tab.point_at(garden(), 20.0 + F64(pixels), 300.0)
  tab.pointer_up()
  F64(pixels) * 3.0 / tab.bounding_box(garden()).height
}

// How much bluer than red a postcard's sky is. Home's is blue, and Leaf Fall's is orange.
pub fn blueness(tab: BrowserTab, postcard: Str) -> Int {
  box = tab.bounding_box(css(postcard))
  sky = tab.color_at(css(postcard), 0.68 * box.width, 0.06 * box.height)
  sky.b - sky.r
}

// What the notebook says of the keepsakes: how many are returned, the count, what lies here and
// what's held.
pub fn satchel(tab: BrowserTab) -> List<Text> { tab.texts(css(".score > *, #lying, #held")) }

pub fn lying_on_card(tab: BrowserTab, name: Str) -> Text {
  at = tab.texts(css(".entries h3")).find(name) else panic("{name} has no card")
  tab.texts(css(".entries .lying"))[at]
}

// Does what the hint says: all of its crossings, or else the swap.
pub fn follow_hint(tab: BrowserTab) {
  way = tab.texts(css("#hint .crossing"))
  if way.is_empty() {
    tab.press_in(tab.texts(css("#hint"))[0], "enter")
  } else {
    cross(tab, way.map(it => it[..]))
  }
}
