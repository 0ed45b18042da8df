import test_tabs { BrowserTab, TestColor, css, wait }
import ./saves { old_perfect_round, put_in, saved_text, spoil_notebook, store_text }
import ./visitor {
  arrive, arrive_in_a_hurry, cross, garden, here, hold, pixel, satchel, tally, wheel,
}

with test_tabs

test "the page opens on the gravel path at home" {
  tab = arrive()
  (x, y) = pixel(tab, 0.0, 0.45)
  expect tab.color_at(garden(), x, y) == TestColor { r: 0xe8, g: 0xd8, b: 0xae, a: 255 }
  expect here(tab) == "Home"
}

test "walking through the hoops leaves home, and walking backward returns" {
  (forward, backward) = each(("w", "down"), ("up", "s"))
  tab = arrive()
  hold(tab, forward, 3s)
  expect here(tab) != "Home"
  hold(tab, backward, 3s)
  expect here(tab) == "Home"
}

test "the wheel walks too, and a reload stays in the same world" {
  tab = arrive()
  wheel(tab, 22)
  reached = here(tab)
  tab.reload()
  wait(500ms)
  expect reached != "Home" and here(tab) == reached
}

test "on a phone, a long trail stays on the screen and below the hoops" {
  tab = arrive_in_a_hurry()
  tab.resize(390, 800)
  cross(tab, ["low Gold", "low Ruby", "low Gold", "low Ruby", "low Gold", "high Azure"])
  slip = tab.bounding_box(css(".trail"))
  expect slip.x >= 0.0 and slip.x + slip.width <= 390.0 and slip.height < 60.0
  expect not tab.overflows_horizontally(css("html, aside, .trail"))
}

test "a saved notebook that can't be read gives a fresh one" {
  tab = arrive_in_a_hurry()
  store_text(tab, "[oops")
  tab.reload()
  cross(tab, ["low Ruby"])
  expect here(tab) == "Snowfall"
}

test "random use never breaks the page" {
  set_time_limit(180s)
  arrive_in_a_hurry().run_random_steps(40)
}

test "a saved trail that ends in a world with no entry gives a fresh notebook" {
  tab = arrive_in_a_hurry()
  cross(tab, ["low Ruby"])
  saved = saved_text(tab)
  store_text(tab, saved.replace(`"trail":[{"hoop":"ruby"`, `"trail":[{"hoop":"gold"`))
  tab.reload()
  expect here(tab) == "Home" and tally(tab) == "1 of 16 gardens, 0 crossings"
}

const message = "Your saved notebook couldn't be read, so this is a new one."

fn is_told(tab: BrowserTab) -> Bool { tab.is_visible(message) }

fn arrive_with_unreadable_notebook() -> BrowserTab {
  tab = arrive_in_a_hurry()
  cross(tab, ["low Gold"])
  spoil_notebook(tab)
  tab
}

test "the page says that a notebook couldn't be read, until the first crossing" {
  tab = arrive_with_unreadable_notebook()
  expect here(tab) == "Home" and tally(tab) == "1 of 16 gardens, 0 crossings"
  wait(15s)
  expect is_told(tab)
  expect tab.has_text(css("[aria-live]", showing: message), message)

  cross(tab, ["low Ruby"])
  expect here(tab) == "Snowfall" and not is_told(tab)
  tab.reload()
  wait(500ms)
  expect here(tab) == "Snowfall" and not is_told(tab)
  expect tab.stored(:local, "notebook.unread") == "oops"
}

test "once the message is dismissed it stays away, and the old text is still kept" {
  tab = arrive_with_unreadable_notebook()
  tab.reload()
  wait(500ms)
  expect is_told(tab)
  tab.click(each("OK", "Dismiss"))
  wait(500ms)
  expect not is_told(tab)
  tab.reload()
  wait(500ms)
  expect not is_told(tab) and saved_text(tab) == "oops"
  cross(tab, ["low Ruby"])
  expect tab.stored(:local, "notebook.unread") == "oops"

  // That was only for the one notebook.
  spoil_notebook(tab)
  expect is_told(tab)
}

test "dismissing the message doesn't stop a glide" {
  tab = arrive_with_unreadable_notebook()
  tab.press_in("Go through low Ruby", "enter")
  tab.click("OK")
  wait(2s)
  expect here(tab) == "Snowfall"
}

test "a tab that still has its notebook doesn't call it a new one, whatever is saved meanwhile" {
  tab = arrive_in_a_hurry()
  put_in(tab, :snow)
  store_text(tab, "oops")
  wait(500ms)
  expect here(tab) == "Snowfall" and not is_told(tab)
}

test "the message doesn't show on a first visit" { expect not is_told(arrive_in_a_hurry()) }

test "a crossing ends the message even if it can't be saved, and Start again doesn't bring it back" {
  tab = arrive_with_unreadable_notebook()
  tab.set_storage_full(each(false, true))
  cross(tab, ["low Ruby"])
  expect here(tab) == "Snowfall" and not is_told(tab)
  tab.click("Start again")
  tab.click("Erase it")
  wait(500ms)
  expect here(tab) == "Home" and not is_told(tab)
}

test "a save with the sled in two places is unreadable, and a swap ends the message" {
  tab = arrive_in_a_hurry()
  tab.click("Take the sled")
  saved = saved_text(tab)
  doubled = saved.replace(`"pedestals":[`, `"pedestals":[["home","sled"],`)
  store_text(tab, doubled)
  tab.reload()
  wait(500ms)
  expect is_told(tab) and satchel(tab)[2..] == ["The sled lies here.", "Your hands are empty."]

  if each(false, true) { tab.click("OK") }
  tab.press_in("Take the sled", "enter")
  wait(500ms)
  expect not is_told(tab) and tab.stored(:local, "notebook.unread") == doubled
  spoil_notebook(tab)
  expect is_told(tab)
}

const first_buttons = ".tally button, #swap, .openings button"

test "on a phone the swap button is on the first screen, and no message covers the buttons" {
  set_time_limit(120s)
  (width, height, do_all_fit) = each((390, 800, true), (360, 640, false), (667, 375, true))
  tab = arrive_with_unreadable_notebook()
  tab.resize(width, height)
  wait(250ms)
  boxes = tab.bounding_boxes(css(first_buttons))
  expect boxes.size == 8
  for box in if do_all_fit { boxes[..] } else { boxes[..2] } {
    expect box.y + box.height <= F64(height)
  }

  toast = tab.bounding_box(css(".toast"))
  expect toast.x >= 0.0 and toast.y >= 0.0

  // The toasts pile up, perhaps past the top of a short window, and then a save fails.
  tab.focus(garden())
  hold(tab, "r", 2s)
  for _ in 0..3 { tab.press("enter") }
  expect is_told(tab) and tab.count(css(".toast")) > 1
  var messages = tab.bounding_boxes(css(".toasts, .toast"))
  tab.set_storage_full(true)
  tab.click("Take the sled")
  wait(500ms)
  expect tab.has_text(css(".notices"), "couldn't be saved")
  messages += tab.bounding_boxes(css(".notices"))
  notebook = tab.bounding_box(css("aside"))
  expect not messages.any(it => it.overlaps(notebook) or it.x < 0.0)
}

test "at 390 by 800, each button can be pressed while the message about the notebook shows" {
  set_time_limit(120s)
  tab = arrive_in_a_hurry()
  tab.resize(390, 800)
  spoil_notebook(tab)
  for title in ["high Gold", "high Ruby", "high Azure", "low Gold", "low Ruby", "low Azure"] {
    tab.tap("Go through {title}")
    expect is_told(tab) and tab.texts(css("#ahead .crossing")) == [title]
    tab.press("escape")
  }

  wait(1s)
  expect is_told(tab)
  tab.tap("Take the sled")
  expect tab.is_visible("Leave the sled")
}

test "at 390 by 800, with hints and both drawings, all eight buttons are on the first screen" {
  set_time_limit(120s)
  tab = arrive_in_a_hurry()
  tab.resize(390, 800)

  // A finished round adds a line above the hints.
  if each(false, true) {
    store_text(tab, old_perfect_round)
    expect tab.is_visible("You made the whole round in 16 crossings.")
  }

  for control in ["Hints", "Take the sled"] { tab.tap(control) }
  cross(tab, ["low Ruby", "low Ruby", "low Ruby"])
  boxes = tab.bounding_boxes(css("{first_buttons}, .satchel canvas"))
  notebook = tab.bounding_box(css("aside"))
  expect boxes.size == 10 and tab.is_visible(css("#hint"))
  expect boxes.all(it => it.y >= notebook.y and it.y + it.height <= 800.0)
  expect boxes.all(it => it.x >= 0.0 and it.x + it.width <= 390.0)

  for title in ["high Gold", "high Ruby", "high Azure", "low Gold", "low Ruby", "low Azure"] {
    tab.tap("Go through {title}")
    expect tab.texts(css("#ahead .crossing")) == [title]
    tab.press("escape")
  }

  wait(1s)
  tab.tap("Swap the sled for the anchor")
  expect tab.bounding_boxes(css("{first_buttons}, .satchel canvas"))[..4] == boxes[..4]
  cross(tab, ["low Gold"])
  tab.tap("Take it back")
  expect here(tab) == "Snowfall" and satchel(tab)[0] == "1 of 16 returned"
}
