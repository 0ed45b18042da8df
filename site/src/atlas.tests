import test_tabs { css, role, wait }
import ./visitor { arrive_in, arrive_in_a_hurry, cross, here, hold, point, settle }

with test_tabs

test "the map joins the worlds by the passages that were walked, once each" {
  tab = arrive_in_a_hurry()
  cross(tab, ["low Azure", "high Gold", "high Gold"])
  tab.click("Map")
  expect tab.count(css(".atlas path")) == 2 and tab.count(css(".atlas button")) == 3
  expect tab.name_of(css(".atlas .hoop-gold.high")) == "The Flood to Toadstools, by high Gold"
  expect tab.name_of(css("[aria-current=location]")) == "Go to The Flood"

  line = tab.bounding_box(css(".atlas .hoop-gold.high"))
  for name in ["The Flood", "Toadstools"] { expect line.overlaps(tab.bounding_box("Go to {name}")) }
  expect not line.overlaps(tab.bounding_box("Go to Home"))

  tab.click("Go to Toadstools")
  settle(tab)
  expect here(tab) == "Toadstools"
}

test "an arrow key that turns the notebook's page doesn't turn the wanderer" {
  tab = arrive_in_a_hurry()
  tab.click("Routes")
  hold(tab, "right", 1s)
  expect tab.is_visible(css(".atlas"))
  point(tab, 0.0, 0.0)
  expect tab.texts(css(".sight strong")) == ["The Moon"]
}

test "the map marks Home, and each garden whose keepsake is back" {
  tab = arrive_in_a_hurry()
  tab.click("Map")
  tab.click("Take the sled")
  cross(tab, ["low Ruby"])
  expect tab.count(css(".atlas .star")) == 0
  tab.click("Swap the sled for the anchor")
  expect tab.name_of(css(".atlas .star")) == "Snowfall has its keepsake back"
  for (mark, name) in [(".star", "Snowfall"), (".home", "Home")] {
    expect tab.bounding_box(css(".atlas {mark}")).overlaps(tab.bounding_box("Go to {name}"))
  }
}

test "resting the mouse on a garden's picture shows its name" {
  tab = arrive_in(1280, 800)
  cross(tab, ["low Ruby"])
  tab.click("Map")
  expect not tab.is_visible(role(:tooltip))
  tab.hover("Go to Home")
  wait(1s)
  expect tab.texts(role(:tooltip)) == ["Home"]
}
