// What the page does with a saved notebook that can't be read.
import test_tabs { css, wait }
import ./saves {
  arrive_with_unreadable_notebook, is_told, put_in, saved_text, spoil_notebook, store_text,
  unreadable_message,
}
import ./visitor { arrive_in_a_hurry, cross, here, satchel, tally }

with test_tabs

test "a saved notebook that can't be read gives a fresh one" {
  tab = arrive_in_a_hurry()
  store_text(tab, "[oops")
  tab.reload()
  cross(tab, ["low Ruby"])
  expect here(tab) == "Snowfall"
}

test "a saved trail that ends in a world with no entry gives a fresh notebook" {
  tab = arrive_in_a_hurry()
  cross(tab, ["low Ruby"])
  saved = saved_text(tab)
  store_text(tab, saved.replace(`"trail":[{"hoop":"ruby"`, `"trail":[{"hoop":"gold"`))
  tab.reload()
  expect here(tab) == "Home" and tally(tab) == "1 of 16 gardens, 0 crossings"
}

test "the page says that a notebook couldn't be read, until the first crossing" {
  tab = arrive_with_unreadable_notebook()
  expect here(tab) == "Home" and tally(tab) == "1 of 16 gardens, 0 crossings"
  wait(15s)
  expect is_told(tab)
  expect tab.has_text(css("[aria-live]", showing: unreadable_message), unreadable_message)

  cross(tab, ["low Ruby"])
  expect here(tab) == "Snowfall" and not is_told(tab)
  tab.reload()
  wait(500ms)
  expect here(tab) == "Snowfall" and not is_told(tab)
  expect tab.stored(:local, "notebook.unread") == "oops"
}

test "once the message is dismissed it stays away, and the old text is still kept" {
  tab = arrive_with_unreadable_notebook()
  tab.reload()
  wait(500ms)
  expect is_told(tab)
  tab.click(each("OK", "Dismiss"))
  wait(500ms)
  expect not is_told(tab)
  tab.reload()
  wait(500ms)
  expect not is_told(tab) and saved_text(tab) == "oops"
  cross(tab, ["low Ruby"])
  expect tab.stored(:local, "notebook.unread") == "oops"

  // That was only for the one notebook.
  spoil_notebook(tab)
  expect is_told(tab)
}

test "dismissing the message doesn't stop a glide" {
  tab = arrive_with_unreadable_notebook()
  tab.press_in("Go through low Ruby", "enter")
  tab.click("OK")
  wait(2s)
  expect here(tab) == "Snowfall"
}

test "a tab that still has its notebook doesn't call it a new one, whatever is saved meanwhile" {
  tab = arrive_in_a_hurry()
  put_in(tab, :snow)
  store_text(tab, "oops")
  wait(500ms)
  expect here(tab) == "Snowfall" and not is_told(tab)
}

test "the message doesn't show on a first visit" { expect not is_told(arrive_in_a_hurry()) }

test "a crossing ends the message even if it can't be saved, and Start again doesn't bring it back" {
  tab = arrive_with_unreadable_notebook()
  tab.set_storage_full(each(false, true))
  cross(tab, ["low Ruby"])
  expect here(tab) == "Snowfall" and not is_told(tab)
  tab.click("Start again")
  tab.click("Erase it")
  wait(500ms)
  expect here(tab) == "Home" and not is_told(tab)
}

test "a save with the sled in two places is unreadable, and a swap ends the message" {
  tab = arrive_in_a_hurry()
  tab.click("Take the sled")
  saved = saved_text(tab)
  doubled = saved.replace(`"pedestals":[`, `"pedestals":[["home","sled"],`)
  store_text(tab, doubled)
  tab.reload()
  wait(500ms)
  expect is_told(tab) and satchel(tab)[2..] == ["The sled lies here.", "Your hands are empty."]

  if each(false, true) { tab.click("OK") }
  tab.press_in("Take the sled", "enter")
  wait(500ms)
  expect not is_told(tab) and tab.stored(:local, "notebook.unread") == doubled
  spoil_notebook(tab)
  expect is_told(tab)
}
