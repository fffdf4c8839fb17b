import test_tabs { css, open_tab, wait }
import ./steps { advice, end_the_week, spot, today }

with test_tabs

test "a morning can be played with the keys alone" {
  tab = open_tab("/")
  tab.press_in(spot(7), "enter")
  for key in ["up", "up", "left", "enter"] { tab.press(key) }
  expect tab.texts(css("#spot-0 b")) == ["Yellow"]

  for key in ["c", "down", "right", "enter", "escape"] { tab.press(key) }
  expect tab.name_of(spot(7)) == "Middle shelf, spot 2: empty. Covered, 26 degrees."
  expect tab.attribute(css(".covers"), "aria-pressed") == "false"
  tab.press("ctrl+z")
  expect tab.is_visible("Covers (4)")

  tab.press("n")
  tab.click("Close anyway")
  wait(3s)
  expect today(tab) == "Tue"
}

test "a bunch in hand is described, until Escape puts it back" {
  tab = open_tab("/")
  tab.press_in(spot(7), "enter")
  expect advice(tab).starts_with("This bunch is at 24°, with thick gas tonight.")
  tab.press("escape")
  expect advice(tab).starts_with("Ripe bananas give off a gas")
}

test "the keys do nothing once the week is over" {
  tab = open_tab("/")
  end_the_week(tab)
  for key in ["ctrl+z", "n", "c"] { tab.press(key) }
  expect tab.count(css("#earnings")) == 1 and tab.count(css(".toast, dialog")) == 0
}
