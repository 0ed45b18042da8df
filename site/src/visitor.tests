// Steps and questions that the page tests share. Those about saved notebooks are in saves.tests.
import test_tabs { BrowserTab, becomes_true, css, open_blank_tab, role, wait }

// Four of these make a perfect round.
pub const perfect_lap: [Str; 4] = ["low Gold", "low Ruby", "low Gold", "low Azure"]

pub fn garden() -> Text { css("#garden") }

// A first visit. Every frame is really painted, so the tests use few frames. A hurry asks for
// reduced motion, in every tab, so each crossing takes three frames and not several seconds.
pub fn arrive_in(
  width: Int,
  height: Int,
  has_touch: Bool = false,
  is_in_a_hurry: Bool = true,
) -> BrowserTab {
  tab = open_blank_tab()
  if has_touch { tab.add_touch_screen() }
  tab.resize(width, height)
  tab.set_frame_rate(4)
  if is_in_a_hurry { tab.set_reduced_motion(true) }
  tab.visit("/")
  wait(500ms)
  tab
}

// Most tests use a small window, which is quick to paint.
pub fn arrive() -> BrowserTab { arrive_in(820, 420, is_in_a_hurry: false) }

pub fn arrive_in_a_hurry() -> BrowserTab { arrive_in(820, 420) }

pub fn here(tab: BrowserTab) -> Text { tab.texts(css("#here")).join("") }

pub fn hold(tab: BrowserTab, key: Str, time: Duration) {
  tab.key_down(key)
  wait(time)
  tab.key_up(key)
}

// Points at the picture. `x` and `y` are from its middle, in heights of the picture.
pub fn point(tab: BrowserTab, x: F64, y: F64) {
  (left, top) = pixel(tab, x, y)
  tab.point_at(garden(), left, top)
}

pub fn pixel(tab: BrowserTab, x: F64, y: F64) -> (F64, F64) {
  box = tab.bounding_box(garden())
  (box.width / 2.0 + x * box.height, (0.5 + y) * box.height)
}

// Whether the label's tip is at this place, which is measured as for `point`.
pub fn is_tip_at(tab: BrowserTab, x: F64, y: F64) -> Bool {
  (left, top) = pixel(tab, x, y)
  label = tab.bounding_box(css(".sight"))
  (label.x + label.width / 2.0 - left).abs() < 1.0
    and (label.y + label.height + 12.0 - top).abs() < 1.0
}

pub fn click_at(tab: BrowserTab, x: F64, y: F64) {
  point(tab, x, y)
  tab.pointer_down()
  tab.pointer_up()
}

pub fn cross(tab: BrowserTab, openings: [Str]) {
  for opening in openings { tab.press_in("Go through {opening}", "enter") }
  settle(tab)
}

pub fn cross_laps(tab: BrowserTab, count: Int) {
  for _ in 0..count { cross(tab, perfect_lap) }
}

pub fn settle(tab: BrowserTab) {
  expect becomes_true(60s, () => not tab.is_visible(css("#ahead")))
}

pub fn tally(tab: BrowserTab) -> Text { tab.texts(css(".tally strong, .tally span")).join(", ") }

// Walks ahead by the wheel, which takes at most two meters at a time.
pub fn wheel(tab: BrowserTab, meters: Int) {
  for done in 0..meters.abs() by 2 {
    tab.scroll_by(
      garden(),
      0.0,
      F64(min(meters.abs() - done, 2)) * if meters > 0 { -80.0 } else { 80.0 },
    )
  }
}

// Drags to the right by some pixels, and returns the angle that this should circle the hoops by.
pub fn drag(tab: BrowserTab, pixels: Int) -> F64 {
  tab.point_at(garden(), 20.0, 300.0)
  tab.pointer_down()
  tab.point_at(garden(), 20.0 + F64(pixels), 300.0)
  tab.pointer_up()
  F64(pixels) * 3.0 / tab.bounding_box(garden()).height
}

// How much bluer than red a postcard's sky is. Home's is blue, and Leaf Fall's is orange.
pub fn blueness(tab: BrowserTab, postcard: Str) -> Int {
  box = tab.bounding_box(css(postcard))
  sky = tab.color_at(css(postcard), 0.68 * box.width, 0.06 * box.height)
  sky.b - sky.r
}

// What the notebook says of the keepsakes: how many are returned, the count, what lies here and
// what's held.
pub fn satchel(tab: BrowserTab) -> List<Text> { tab.texts(css(".score > *, #lying, #held")) }

// What a screen reader was last told of a swap or a new muddle.
pub fn heard(tab: BrowserTab) -> Text { tab.texts(css("#swapped[role=status]")).join("") }

pub fn lying_on_card(tab: BrowserTab, name: Str) -> Text {
  at = tab.texts(css(".entries h3")).find(name) else panic("{name} has no card")
  tab.texts(css(".entries .lying"))[at]
}

pub fn dialog_titles(tab: BrowserTab) -> List<Text> { tab.texts(css("dialog h2")) }

// The count, the perfect count and the best, in "Everything in its place".
pub fn figures(tab: BrowserTab) -> List<Text> { tab.texts(css("dialog dd")) }

// Does what the hint says: all of its crossings, or else the swap.
pub fn follow_hint(tab: BrowserTab) {
  way = tab.texts(css("#hint .crossing"))
  if way.is_empty() {
    tab.press_in(tab.texts(css("#hint"))[0], "enter")
  } else {
    cross(tab, way.map(it => it[..]))
  }
}

// Follows the hints until a dialog opens, and returns the last of them.
pub fn follow_hints(tab: BrowserTab) -> Text {
  follow_hints_checking(tab, () => {})
}

// The same, with a check before each hint.
pub fn follow_hints_checking(tab: BrowserTab, check: fn()) -> Text {
  var last = ""
  while not tab.is_visible(role(:dialog)) {
    check()
    last = tab.texts(css("#hint"))[0]
    follow_hint(tab)
  }

  last
}

// Follows the hints past the welcome home, to the last return.
pub fn tidy_up(tab: BrowserTab) -> Text {
  last = follow_hints(tab)
  if dialog_titles(tab) != ["Home again"] { return last }
  tab.click("Keep wandering")
  follow_hints(tab)
}
