// What's on the screen, and where, in windows of many sizes.
import json
import test_tabs { BoundingBox, BrowserTab, css, open_blank_tab, role, wait }
import ./rules/notebook { Notebook }
import ./rules/worlds { low }
import ./visitor { cross, follow_hint, garden, here, satchel, settle }

with test_tabs

fn arrive_in(width: Int, height: Int, has_touch: Bool) -> BrowserTab {
  tab = open_blank_tab()
  if has_touch { tab.add_touch_screen() }
  tab.resize(width, height)
  tab.set_frame_rate(4)
  tab.set_reduced_motion(true)
  tab.visit("/")
  wait(500ms)
  tab
}

fn is_within(inner: BoundingBox, outer: BoundingBox) -> Bool {
  outer.x <= inner.x
    and outer.y <= inner.y
    and inner.x + inner.width <= outer.x + outer.width
    and inner.y + inner.height <= outer.y + outer.height
}

fn crossing_buttons(tab: BrowserTab) -> List<BoundingBox> {
  tab.bounding_boxes(css(".openings button"))
}

fn expect_buttons_in_place(tab: BrowserTab, began: [BoundingBox]) {
  buttons = tab.bounding_boxes(css(".tally button, #swap, .openings button"))
  notebook = tab.bounding_box(css("aside"))
  expect buttons.size == 8 and buttons.all(it => is_within(it, notebook))
  expect is_within(notebook, tab.bounding_box(css("html")))
  expect crossing_buttons(tab) == began
}

test "on a phone the eight buttons stay put through a whole game, a reload and a new muddle" {
  set_time_limit(240s)
  tab = arrive_in(390, 800, has_touch: true)
  expect tab.bounding_box(css("html")).height == 800.0
  began = crossing_buttons(tab)
  for control in ["Hints", "Take the sled"] { tab.tap(control) }
  while tab.is_visible(css("#hint")) {
    expect_buttons_in_place(tab, began)
    expect is_within(tab.bounding_box(css(".advice")), tab.bounding_box(css("aside")))
    follow_hint(tab)
    while tab.is_visible(role(:dialog)) { tab.press("escape") }
  }

  expect tab.is_visible("You made the whole round in 30 crossings.")
  expect_buttons_in_place(tab, began)
  tab.reload()
  expect_buttons_in_place(tab, began)
  tab.tap("Muddle them again")
  expect tab.is_visible("0 of 16 returned")
  expect_buttons_in_place(tab, began)
}

// The notebook after each hint of two games. The second has a drawn muddle, and thousands of wasted
// crossings.
fn two_games(seed: u64) -> List<Notebook> {
  var book = Notebook(), stages = List<Notebook>()
  for wasted in [0, 9000] {
    _ = book.swap()
    for _ in 0..wasted { book.cross(low(:gold)) }
    while book.hint() is some(hint) {
      match hint {
        :go(way) => for opening in way { book.cross(opening) }
        :swap => _ = book.swap()
      }

      stages.push(book)
    }

    book.muddle_again(seed)
  }

  stages
}

test "whatever the notebook says, it moves no crossing button on a phone, either way up" {
  set_time_limit(240s)
  (width, height) = each((390, 800), (800, 390), (360, 740))
  tab = arrive_in(width, height, has_touch: true)
  began = crossing_buttons(tab)
  tab.tap("Hints")
  for book in two_games(u64(width)) {
    tab.store(:local, "notebook", json.encode(book))
    expect tab.is_visible("{book.entries.size} of 16 gardens")
    expect_buttons_in_place(tab, began)
  }
}

// The garden's name, and each part of the trail, is in the picture and clear of the others.
fn expect_readable_slips(tab: BrowserTab) {
  picture = tab.bounding_box(garden())
  parts = tab.bounding_boxes(
    css(".whereabouts, .trail :is(p, button, .crossing), .trail div > span:not(.route)")
  )

  for i, part in parts {
    expect is_within(part, picture) and not parts[..i].any(it => it.overlaps(part))
  }
}

fn expect_room_for_all(tab: BrowserTab, width: Int) {
  picture = tab.bounding_box(garden())
  expect picture.width >= 240.0 and picture.height >= 160.0
  expect not tab.overflows_horizontally(css("html, .page, main, aside, .trail, button.crossing"))
  for it in tab.bounding_boxes(css("main, aside, button")) {
    expect it.x >= 0.0 and it.x + it.width <= F64(width)
  }

  expect_readable_slips(tab)
}

test "at 568 by 320, the garden's name, the trail and Retrace can all be read" {
  tab = arrive_in(568, 320, has_touch: each(false, true))
  cross(tab, ["low Gold", "low Ruby", "low Azure"])
  expect here(tab) == "The Moon" and tab.count(css("#behind .crossing")) == 3
  expect tab.is_visible("Retrace my steps")
  expect_readable_slips(tab)
  expect_room_for_all(tab, 568)
}

test "at 320 by 256, there's a picture, and the game can be played by scrolling up and down" {
  tab = arrive_in(320, 256, has_touch: false)
  expect_room_for_all(tab, 320)
  for control in ["Take the sled", "Go through low Ruby"] { tab.click(control) }
  settle(tab)
  expect here(tab) == "Snowfall"
  expect_room_for_all(tab, 320)
  for control in ["Swap the sled for the anchor", "Retrace my steps"] { tab.click(control) }
  settle(tab)
  expect here(tab) == "Home" and satchel(tab)[0] == "1 of 16 returned"
  expect_room_for_all(tab, 320)
}
