// What's on the screen, and where, in windows of many sizes.
import test_tabs { BoundingBox, BrowserTab, css, wait }
import ./rules/notebook { Notebook }
import ./rules/worlds { low }
import ./saves {
  arrive_with_unreadable_notebook, is_told, old_perfect_round, spoil_notebook, store, store_text,
}
import ./visitor {
  arrive_in, arrive_in_a_hurry, cross, cross_laps, follow_hints_checking, garden, here, hold,
  satchel, settle,
}

with test_tabs

// Take it back, the swap button and the six crossing buttons.
const eight_buttons = ".tally button, #swap, .openings button"

const opening_titles = ["high Gold", "high Ruby", "high Azure", "low Gold", "low Ruby", "low Azure"]

fn is_within(inner: BoundingBox, outer: BoundingBox) -> Bool {
  outer.x <= inner.x
    and outer.y <= inner.y
    and inner.x + inner.width <= outer.x + outer.width
    and inner.y + inner.height <= outer.y + outer.height
}

fn crossing_buttons(tab: BrowserTab) -> List<BoundingBox> {
  tab.bounding_boxes(css(".openings button"))
}

fn expect_buttons_in_place(tab: BrowserTab, began: [BoundingBox]) {
  buttons = tab.bounding_boxes(css(eight_buttons))
  notebook = tab.bounding_box(css("aside"))
  expect buttons.size == 8 and buttons.all(it => is_within(it, notebook))
  expect is_within(notebook, tab.bounding_box(css("html")))
  expect crossing_buttons(tab) == began
}

test "on a phone the eight buttons stay put through a whole game, a reload and a new muddle" {
  set_time_limit(240s)
  tab = arrive_in(390, 800, has_touch: true)
  expect tab.bounding_box(css("html")).height == 800.0
  began = crossing_buttons(tab)
  for control in ["Hints", "Take the sled"] { tab.tap(control) }
  while tab.is_visible(css("#hint")) {
    _ = follow_hints_checking(tab, () => {
      expect_buttons_in_place(tab, began)
      expect is_within(tab.bounding_box(css(".advice")), tab.bounding_box(css("aside")))
    })

    tab.press("escape")
  }

  expect tab.is_visible("You made the whole round in 30 crossings.")
  expect_buttons_in_place(tab, began)
  tab.reload()
  expect_buttons_in_place(tab, began)
  tab.tap("Muddle them again")
  expect tab.is_visible("0 of 16 returned")
  expect_buttons_in_place(tab, began)
}

// The notebook after each hint of two games. The second has a drawn muddle, and thousands of wasted
// crossings.
fn two_games(seed: u64) -> List<Notebook> {
  var book = Notebook(), stages = List<Notebook>()
  for wasted in [0, 9000] {
    _ = book.swap()
    for _ in 0..wasted { book.cross(low(:gold)) }
    while book.hint() is some(hint) {
      match hint {
        :go(way) => for opening in way { book.cross(opening) }
        :swap => _ = book.swap()
      }

      stages.push(book)
    }

    book.muddle_again(seed)
  }

  stages
}

test "whatever the notebook says, it moves no crossing button on a phone, either way up" {
  set_time_limit(240s)
  (width, height) = each((390, 800), (360, 740), (800, 390), (568, 320), (320, 700))
  tab = arrive_in(width, height, has_touch: true)
  began = crossing_buttons(tab)
  tab.tap("Hints")
  for book in two_games(u64(width)) {
    store(tab, book)
    expect tab.is_visible("{book.entries.size} of 16 gardens")
    expect_buttons_in_place(tab, began)
  }
}

test "on a phone the swap button is on the first screen, and no message covers the buttons" {
  set_time_limit(120s)
  (width, height, do_all_fit) = each((390, 800, true), (360, 640, false), (667, 375, true))
  tab = arrive_with_unreadable_notebook()
  tab.resize(width, height)
  wait(250ms)
  boxes = tab.bounding_boxes(css(eight_buttons))
  expect boxes.size == 8
  for box in if do_all_fit { boxes[..] } else { boxes[..2] } {
    expect box.y + box.height <= F64(height)
  }

  toast = tab.bounding_box(css(".toast"))
  expect toast.x >= 0.0 and toast.y >= 0.0

  // The toasts pile up, perhaps past the top of a short window, and then a save fails.
  tab.focus(garden())
  hold(tab, "r", 2s)
  for _ in 0..3 { tab.press("enter") }
  expect is_told(tab) and tab.count(css(".toast")) > 1
  var messages = tab.bounding_boxes(css(".toasts, .toast"))
  tab.set_storage_full(true)
  tab.click("Take the sled")
  wait(500ms)
  expect tab.has_text(css(".notices"), "couldn't be saved")
  messages += tab.bounding_boxes(css(".notices"))
  notebook = tab.bounding_box(css("aside"))
  expect not messages.any(it => it.overlaps(notebook) or it.x < 0.0)
}

test "at 390 by 800, each button can be pressed while the message about the notebook shows" {
  set_time_limit(120s)
  tab = arrive_in_a_hurry()
  tab.resize(390, 800)
  spoil_notebook(tab)
  for title in opening_titles {
    tab.tap("Go through {title}")
    expect is_told(tab) and tab.texts(css("#ahead .crossing")) == [title]
    tab.press("escape")
  }

  wait(1s)
  expect is_told(tab)
  tab.tap("Take the sled")
  expect tab.is_visible("Leave the sled")
}

test "at 390 by 800, with hints and both drawings, all eight buttons are on the first screen" {
  set_time_limit(120s)
  tab = arrive_in_a_hurry()
  tab.resize(390, 800)

  // A finished round adds a line above the hints.
  if each(false, true) {
    store_text(tab, old_perfect_round)
    expect tab.is_visible("You made the whole round in 16 crossings.")
  }

  for control in ["Hints", "Take the sled"] { tab.tap(control) }
  cross(tab, ["low Ruby", "low Ruby", "low Ruby"])
  boxes = tab.bounding_boxes(css("{eight_buttons}, .satchel canvas"))
  notebook = tab.bounding_box(css("aside"))
  expect boxes.size == 10 and tab.is_visible(css("#hint"))
  expect boxes.all(it => it.y >= notebook.y and it.y + it.height <= 800.0)
  expect boxes.all(it => it.x >= 0.0 and it.x + it.width <= 390.0)

  for title in opening_titles {
    tab.tap("Go through {title}")
    expect tab.texts(css("#ahead .crossing")) == [title]
    tab.press("escape")
  }

  wait(1s)
  tab.tap("Swap the sled for the anchor")
  expect tab.bounding_boxes(css("{eight_buttons}, .satchel canvas"))[..4] == boxes[..4]
  cross(tab, ["low Gold"])
  tab.tap("Take it back")
  expect here(tab) == "Snowfall" and satchel(tab)[0] == "1 of 16 returned"
}

test "on a phone, a long trail stays on the screen and below the hoops" {
  tab = arrive_in_a_hurry()
  tab.resize(390, 800)
  cross(tab, ["low Gold", "low Ruby", "low Gold", "low Ruby", "low Gold", "high Azure"])
  slip = tab.bounding_box(css(".trail"))
  expect slip.x >= 0.0 and slip.x + slip.width <= 390.0 and slip.height < 60.0
  expect not tab.overflows_horizontally(css("html, aside, .trail"))
}

// The garden's name, and each part of the trail, is in the picture and clear of the others.
fn expect_readable_slips(tab: BrowserTab) {
  picture = tab.bounding_box(garden())
  parts = tab.bounding_boxes(
    css(".whereabouts, .trail :is(p, button, .crossing), .trail div > span:not(.route)")
  )

  for i, part in parts {
    expect is_within(part, picture) and not parts[..i].any(it => it.overlaps(part))
  }
}

fn expect_room_for_all(tab: BrowserTab, width: Int) {
  picture = tab.bounding_box(garden())
  expect picture.width >= 240.0 and picture.height >= 160.0
  expect not tab.overflows_horizontally(css("html, .page, main, aside, .trail, button.crossing"))
  for it in tab.bounding_boxes(css("main, aside, button")) {
    expect it.x >= 0.0 and it.x + it.width <= F64(width)
  }

  expect_readable_slips(tab)
}

test "a garden's motto shows under its name in a large window, and not on a phone" {
  tab = arrive_in(1280, 800)
  motto = css(".whereabouts p")
  expect tab.texts(motto) == ["The lawn is mown and the kettle is on."]
  cross(tab, ["low Ruby"])
  expect tab.texts(motto) == ["Every sound has been put away for the winter."]
  expect tab.is_visible(motto)
  tab.resize(390, 800)
  expect not tab.is_visible(motto) and here(tab) == "Snowfall"
}

test "at 568 by 320, the garden's name, the trail and Retrace can all be read" {
  tab = arrive_in(568, 320, has_touch: each(false, true))
  cross(tab, ["low Gold", "low Ruby", "low Azure"])
  expect here(tab) == "The Moon" and tab.count(css("#behind .crossing")) == 3
  expect tab.is_visible("Retrace my steps")
  expect_readable_slips(tab)
  expect_room_for_all(tab, 568)
}

test "at 320 by 256, there's a picture, and the game can be played by scrolling up and down" {
  tab = arrive_in(320, 256)
  expect_room_for_all(tab, 320)
  for control in ["Take the sled", "Go through low Ruby"] { tab.click(control) }
  settle(tab)
  expect here(tab) == "Snowfall"
  expect_room_for_all(tab, 320)
  for control in ["Swap the sled for the anchor", "Retrace my steps"] { tab.click(control) }
  settle(tab)
  expect here(tab) == "Home" and satchel(tab)[0] == "1 of 16 returned"
  expect_room_for_all(tab, 320)
}

// Each side of every width and height at which app.css changes the layout, and some in between.
const widths = [320, 400, 480, 559, 560, 600, 700, 820, 821, 1100]
const heights = [256, 321, 420, 421, 520, 521, 800]

test "in any window from 320 by 256 up, there's room for the picture, the name and any trail" {
  set_time_limit(360s)
  tab = arrive_in(320, 256, has_touch: each(false, true))
  for stage in 0..3 {
    if stage == 1 {
      // A long trail, which ends in the garden with the longest name.
      var book = Notebook()
      book.cross(low(:azure))
      for i in 0..120 {
        book.cross(low(if i % 2 == 0 { :gold } else { :ruby }))
      }

      for opening in book.here().route_to(:lanterns) { book.cross(opening) }
      store(tab, book)
      expect here(tab) == "Lantern Night" and tab.count(css("#behind .crossing")) == 6
    } else if stage == 2 {
      tab.press_in("Retrace my steps", "enter")
      expect tab.is_visible("Stop")
    }

    for width in widths {
      for height in heights {
        tab.resize(width, height)
        expect_room_for_all(tab, width)
      }
    }
  }
}

// A step scrolls to its target, and fails if something covers that.
fn expect_to_reach(tab: BrowserTab, controls: [Str]) {
  for control in controls { tab.hover(control) }
  expect not tab.overflows_horizontally(css("html, .page, aside, dialog"))
}

test "in the smallest windows, the notebook's pages and the dialogs need no scrolling sideways" {
  set_time_limit(240s)
  (width, height) = each((320, 256), (560, 256), (320, 521))
  tab = arrive_in(width, height, has_touch: each(false, true))
  var book = two_games(1).last_where(it => it.muddle.held is not none) else panic("it was held")
  store(tab, book)
  expect_to_reach(tab, ["Take it back", "Hints", "Go through low Azure", "Go to The Moon"])
  tab.click(css("#swap"))
  expect_to_reach(tab, [css("dialog button", text: "Muddle them again"), "Keep wandering"])
  tab.press("escape")
  for page in ["Map", "Guide"] {
    tab.click(page)
    expect_to_reach(tab, ["Muddle them again", "Start again"])
  }

  tab.click("Start again")
  expect_to_reach(tab, ["Cancel", "Erase it"])
}

test "in the smallest windows, a message and a label are wholly in the picture" {
  set_time_limit(120s)
  (width, height) = each((320, 256), (560, 256), (568, 320), (320, 521))
  tab = arrive_in(width, height)
  spoil_notebook(tab)
  (picture, toast) = (tab.bounding_box(garden()), tab.bounding_box(css(".toast")))
  expect is_within(toast, picture)
  expect not tab.bounding_boxes(css(".whereabouts, .trail")).any(it => it.overlaps(toast))

  tab.click("OK")
  wait(500ms)
  for share in [0.3, 0.4, 0.45, 0.5, 0.6] {
    tab.point_at(garden(), picture.width / 2.0, picture.height * share)
    expect is_within(tab.bounding_box(css(".sight")), picture)
  }
}

test "in the smallest window, the welcome home needs no scrolling sideways" {
  set_time_limit(120s)
  tab = arrive_in(320, 256, has_touch: each(false, true))
  cross_laps(tab, 4)
  expect_to_reach(tab, ["Start a new notebook", "Keep wandering"])
  expect not tab.overflows_horizontally(css("dialog ol, dialog li"))
}
