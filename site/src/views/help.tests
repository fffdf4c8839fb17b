import test_tabs { css, open_tab }

with test_tabs

test "the instructions show the stages in order, and keep the shortcuts quiet" {
  tab = open_tab("/")
  tab.click("How to play")
  expect tab.texts(css(".stages li")) == ["Green", "Turning", "Yellow", "Spotted", "Spoiled"]
  tab.press("n")
  tab.click("Back to the depot")
  expect tab.count(css("dialog")) == 0
}

test "the instructions explain seasons, and setting aside" {
  tab = open_tab("/")
  tab.click("How to play")
  expect tab.has_text(css(".lessons"), "A season is four weeks in one depot.")
  expect tab.has_text(css(".lessons"), "a shop collects the bunches set aside for it")
}
