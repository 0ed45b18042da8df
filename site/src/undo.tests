import json
import random
import test_tabs { BrowserTab, TestColor, css, role, wait }
import ./rules/notebook { Notebook }
import ./rules/worlds { Hoop, Opening, high, low }
import ./saves { old_unearned_return, saved_notebook, saved_text, store, store_text }
import ./visitor {
  arrive, arrive_in_a_hurry, cross, dialog_titles, figures, follow_hint, follow_hints, garden, here,
  satchel, settle, tally, tidy_up, wheel,
}

with test_tabs

const button = "Take it back"

fn press(tab: BrowserTab) { tab.press_in(button, "enter") }

fn swap(tab: BrowserTab) { tab.press_in(css("#swap"), "enter") }

fn trail(tab: BrowserTab) -> List<Text> { tab.texts(css("#behind .crossing")) }

// Some pixels from all over the picture, once the next frame has been painted.
fn view(tab: BrowserTab) -> List<TestColor> {
  wait(500ms)
  box = tab.bounding_box(garden())
  List.filled_by(
    36,
    i => tab.color_at(
      garden(),
      box.width * F64(i % 6 + 1) / 7.0,
      box.height * F64(i / 6 + 1) / 7.0,
    ),
  )
}

test "a crossing is taken back in every tab, and nothing is taken back past a reload" {
  set_time_limit(120s)
  (tab, other) = (arrive_in_a_hurry(), arrive_in_a_hurry())
  start = view(tab)
  expect tab.is_disabled(button)
  cross(tab, ["low Gold", "low Gold", "low Gold"])
  expect view(tab) != start and other.is_disabled(button)
  tab.click(button)
  expect tab.texts(css("[aria-live=polite] #here")) == ["Home"]
  for it in [tab, other] {
    expect view(it) == start and here(it) == "Home"
    expect tally(it) == "2 of 16 gardens, 2 crossings" and trail(it) == []
  }

  expect tab.is_enabled(button)
  tab.reload()
  expect tally(tab) == "2 of 16 gardens, 2 crossings" and tab.is_disabled(button)
}

test "it comes off the keepsakes' count too, which can then end up perfect" {
  set_time_limit(240s)
  tab = arrive_in_a_hurry()
  tab.click("Take the sled")
  cross(tab, ["low Ruby", "low Ruby", "low Ruby"])
  press(tab)
  expect here(tab) == "Home" and tally(tab) == "2 of 16 gardens, 2 crossings"
  expect satchel(tab)[1..] == [
    "2 crossings, perfect is 30",
    "The pedestal is empty.",
    "You hold the sled, which belongs in Snowfall.",
  ]

  press(tab)
  expect here(tab) == "Snowfall" and tally(tab) == "2 of 16 gardens, 1 crossing"
  expect satchel(tab)[1] == "1 crossing, perfect is 30" and trail(tab) == ["low Ruby"]

  tab.click("Swap the sled for the anchor")
  tab.click("Hints")
  _ = follow_hints(tab)
  tab.click("Keep wandering")
  follow_hint(tab)
  expect figures(tab) == ["30", "30", "0 over perfect"]
  tab.press("escape")
  expect tab.is_disabled(button)
}

test "three presses take back three crossings, and a fourth changes nothing" {
  set_time_limit(120s)
  tab = arrive_in_a_hurry()
  tab.press_in(garden(), "enter")
  settle(tab)
  for route in ["Retrace my steps", "Go to The Moon"] {
    tab.click(route)
    settle(tab)
  }

  expect here(tab) == "The Moon" and tally(tab) == "4 of 16 gardens, 9 crossings"
  for (world, count) in [("Embers", 8), ("Blossom", 7), ("Home", 6), ("Home", 6)] {
    press(tab)
    expect here(tab) == world and tally(tab) == "4 of 16 gardens, {count} crossings"
    expect tab.is_disabled(button) == (count == 6) and tab.is_focused(button)
  }
}

test "quick presses all count, and leave no trace of a stray click" {
  tab = arrive_in_a_hurry()
  tab.press_in(garden(), "enter")
  settle(tab)
  tab.double_click(button)
  expect here(tab) == "Blossom" and tab.texts(css(".entries h3")) == ["Home", "Blossom"]
  tab.click(button)
  expect here(tab) == "Home" and tally(tab) == "1 of 16 gardens, 0 crossings"
}

test "it's off until a glide has landed, and takes back a step of Retrace" {
  set_time_limit(120s)
  tab = arrive_in_a_hurry()
  cross(tab, ["low Gold", "low Gold"])
  tab.set_reduced_motion(false)
  tab.click("Go through low Gold")
  var frames_after_crossing = 0
  while tab.is_disabled(button) {
    press(tab)
    if here(tab) == "Overgrown" { frames_after_crossing += 1 }
    wait(250ms)
  }

  expect frames_after_crossing > 1 and tally(tab) == "2 of 16 gardens, 3 crossings"
  tab.set_reduced_motion(true)
  tab.click("Retrace my steps")
  settle(tab)
  expect tally(tab) == "2 of 16 gardens, 4 crossings"
  press(tab)
  expect here(tab) == "Overgrown" and tally(tab) == "2 of 16 gardens, 3 crossings"
  expect trail(tab) == ["low Gold"]
}

test "it's off between the glides of a route" {
  tab = arrive_in_a_hurry()
  for opening in ["low Gold", "low Ruby"] { tab.press_in("Go through {opening}", "enter") }
  while here(tab) != "Lantern Night" {
    expect tab.is_disabled(button)
    press(tab)
    wait(250ms)
  }

  expect tally(tab) == "3 of 16 gardens, 2 crossings" and tab.is_enabled(button)
}

test "a crossing on foot is taken back to the ring path, and the keepsakes' count still waits" {
  set_time_limit(120s)
  tab = arrive_in_a_hurry()
  start = view(tab)
  for (meters, world) in [(1, "Overgrown"), (-1, "Home"), (1, "Overgrown")] {
    for _ in 0..30 {
      if here(tab) != world { wheel(tab, meters) }
    }

    expect here(tab) == world
  }

  press(tab)
  expect here(tab) == "Home" and tally(tab) == "2 of 16 gardens, 2 crossings"
  expect view(tab) == start
  cross(tab, ["low Ruby"])
  expect satchel(tab)[1] == "0 crossings, perfect is 30"
}

test "after a return, it's off, and a press changes nothing" {
  tab = arrive_in_a_hurry()
  tab.click("Take the sled")
  cross(tab, ["low Ruby"])
  swap(tab)
  expect tab.is_disabled(button)
  press(tab)
  expect here(tab) == "Snowfall" and tally(tab) == "2 of 16 gardens, 1 crossing"
  expect satchel(tab) == [
    "1 of 16 returned",
    "1 crossing, perfect is 30",
    "The sled is back here.",
    "You hold the anchor, which belongs in The Reef.",
  ]
}

test "it's off after the first taking" {
  tab = arrive_in_a_hurry()
  cross(tab, ["low Gold"])
  expect tab.is_enabled(button)
  tab.click("Take the drum")
  expect tab.is_disabled(button)
}

test "two wasted crossings can't be won back" {
  set_time_limit(240s)
  tab = arrive_in_a_hurry()
  tab.click("Take the sled")
  cross(tab, ["low Gold", "low Gold", "low Ruby"])
  swap(tab)
  cross(tab, ["low Azure"])
  swap(tab)
  press(tab)
  expect here(tab) == "The Reef" and satchel(tab)[1] == "4 crossings, perfect is 30"

  tab.click("Hints")
  _ = tidy_up(tab)
  expect dialog_titles(tab) == ["Everything in its place"]
  expect figures(tab) == ["32", "30", "2 over perfect"]
}

test "later crossings are taken back as far as the swap" {
  tab = arrive_in_a_hurry()
  tab.click("Take the sled")
  cross(tab, ["low Ruby"])
  swap(tab)
  cross(tab, ["low Gold", "low Azure"])
  press(tab)
  expect here(tab) == "Sunflowers" and tally(tab) == "3 of 16 gardens, 2 crossings"
  expect satchel(tab)[1] == "2 crossings, perfect is 30"
  press(tab)
  expect here(tab) == "Snowfall" and tally(tab) == "2 of 16 gardens, 1 crossing"
  expect satchel(tab)[1] == "1 crossing, perfect is 30"
  expect satchel(tab)[3] == "You hold the anchor, which belongs in The Reef."
  expect tab.is_disabled(button)
}

// An errand goes where the hint says, so that some swaps are returns, and later ones are refused.
type Move = step(Opening) | errand | swap | press

// A game takes seconds in a browser, so these are drawn from a few seeds.
fn drawn_moves(seed: u64) -> List<Move> {
  var rng = random.new(seed)
  List.filled_by(24, _ => match rng.below(10) {
    0..=2 => Move.step((Hoop.all.map(high) + Hoop.all.map(low))[rng.below(6)])
    3 => :errand
    4 | 5 => :swap
    else => :press
  })
}

test "whatever has been done, a press brings back the notebook from before a crossing, or is off" {
  set_time_limit(240s)
  moves = drawn_moves(each(1, 2, 3, 4))
  tab = arrive_in_a_hurry()

  // The notebook before each crossing since the last swap.
  var earlier = List<Notebook>(), presses = 0
  for move in [Move.step(low(:gold)), :swap] + moves + [:press] {
    var book = saved_notebook(tab)
    match move {
      :step(_) | :errand => {
        goal = book.muddle.held?.garden else :home
        for opening in if move is :step(it) { [it] } else { book.here().route_to(goal) } {
          earlier.push(saved_notebook(tab))
          presses = 0
          cross(tab, [opening.title()])
        }
      }
      :swap => {
        swap(tab)
        if saved_notebook(tab) != book { earlier.clear() }
      }
      :press => {
        press(tab)
        if presses < 3 and earlier.pop() is some(before) {
          book = before
          presses += 1
        }

        expect saved_notebook(tab) == book
      }
    }

    expect tab.is_enabled(button) == (presses < 3 and not earlier.is_empty())
  }
}

test "it stays off once a swap has been swapped back" {
  tab = arrive_in_a_hurry()
  tab.press_in(garden(), "enter")
  settle(tab)
  for title in ["Take the rake", "Leave the rake"] {
    tab.press_in(title, "enter")
    press(tab)
    expect tab.is_disabled(button) and here(tab) == "The Moon"
  }
}

test "a swap that's refused ends nothing, in a glide or at a returned keepsake" {
  tab = arrive_in_a_hurry()
  tab.click("Take the sled")
  cross(tab, ["low Ruby"])
  swap(tab)
  cross(tab, ["low Gold"])
  tab.press_in("Go through low Gold", "enter")
  swap(tab)
  settle(tab)
  swap(tab)
  for world in ["Sunflowers", "Snowfall"] {
    press(tab)
    expect here(tab) == world
  }

  expect satchel(tab)[1] == "1 crossing, perfect is 30"
}

test "a notebook that was saved when a swap could outlast its crossing loads as it is" {
  tab = arrive_in_a_hurry()
  store_text(tab, old_unearned_return)
  tab.reload()
  expect tally(tab) == "1 of 16 gardens, 0 crossings"
    and tab.is_visible("Your best: 0 over perfect")
  expect satchel(tab)[..2] == ["1 of 16 returned", "0 crossings, perfect is 30"]
  cross(tab, ["low Gold"])
  press(tab)
  expect saved_notebook(tab) == json.try_decode<Notebook>(old_unearned_return)
}

test "it doesn't reach back past Start again, a new muddle or another tab's change" {
  set_time_limit(120s)
  tab = arrive_in_a_hurry()
  tab.click("Take the sled")
  saved = saved_text(tab)
  store_text(tab, saved.replace(`"crossing_count"`, `"best":2,"crossing_count"`))
  cross(tab, ["low Gold", "low Gold"])
  expect tab.is_enabled(button)
  match each(0..3) {
    0 => for it in ["Start again", "Erase it"] { tab.press_in(it, "enter") }
    1 => for it in ["Muddle them again", "Give it up"] { tab.press_in(it, "enter") }
    else => arrive().click("Leave the sled")
  }

  wait(250ms)
  expect tab.is_disabled(button)
  cross(tab, ["low Ruby"])
  press(tab)
  expect here(tab) == "Home" and tab.is_disabled(button)
}

test "a tab that hasn't heard of another's swap yet doesn't reach back past it" {
  tab = arrive_in_a_hurry()
  cross(tab, ["low Gold"])
  expect tab.is_enabled(button)
  var elsewhere = saved_notebook(tab)
  _ = elsewhere.swap()
  store(tab, elsewhere, is_heard: false)
  if each(false, true) {
    cross(tab, ["low Ruby"])
    press(tab)
  }

  press(tab)
  expect here(tab) == "Overgrown" and tally(tab) == "2 of 16 gardens, 1 crossing"
  expect tab.is_visible("Leave the drum") and tab.is_disabled(button)
}

test "taking back in one tab stops another's glide" {
  set_time_limit(120s)
  (tab, gliding) = (arrive_in_a_hurry(), arrive_in_a_hurry())
  cross(tab, ["low Gold"])
  gliding.set_reduced_motion(false)
  gliding.click("Go through low Ruby")
  wait(500ms)
  expect gliding.is_visible(css("#ahead"))
  press(tab)
  wait(6s)
  for it in [tab, gliding] { expect tally(it) == "1 of 16 gardens, 0 crossings" }
}

test "a crossing that couldn't be saved can still be taken back" {
  tab = arrive_in_a_hurry()
  cross(tab, ["low Gold"])
  tab.set_storage_full(true)
  cross(tab, ["low Ruby"])
  for world in ["Overgrown", "Home"] {
    press(tab)
    expect here(tab) == world
  }
}

test "the Guide explains the button" {
  tab = arrive_in_a_hurry()
  tab.click("Guide")
  expect tab.has_text(role(:tabpanel), "Take it back undoes your latest crossing.")
  expect tab.has_text(role(:tabpanel), "Any swap ends what can be taken back")
}
