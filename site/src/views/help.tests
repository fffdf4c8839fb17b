import test_tabs { css, open_tab }
import ../setup { gasanas_first }
import ../steps { buy, cash, end_the_week, pass_night, today }

with test_tabs

test "the instructions show the stages in order, and keep the shortcuts quiet" {
  tab = open_tab("/")
  tab.click("How to play")
  expect tab.texts(css(".stages li")) == ["Green", "Turning", "Yellow", "Spotted", "Spoiled"]
  tab.press("n")
  tab.click("Back to the depot")
  expect tab.count(css("dialog")) == 0
}

test "the instructions explain seasons, and setting aside" {
  tab = open_tab("/")
  tab.click("How to play")
  expect tab.has_text(css(".lessons"), "A season is four weeks in one depot.")
  expect tab.has_text(css(".lessons"), "a shop collects the bunches set aside for it")
}

test "starting a week over asks first" {
  tab = open_tab("/")
  buy(tab, gasanas_first, 0)
  pass_night(tab)
  tab.click("How to play")
  tab.click("Start this week over")
  tab.click("Cancel")
  expect today(tab) == "Tue"

  tab.click("How to play")
  tab.click("Start this week over")
  tab.click("Start over")
  expect today(tab) == "Mon" and cash(tab) == "25,000 RWF"
}

test "agreeing to start week 1 over doesn't erase the week 2 that another tab has begun" {
  (first, second) = (open_tab("/"), open_tab("/"))
  first.click("How to play")
  first.click("Start this week over")
  end_the_week(second)
  second.click("Start week 2")
  pass_night(second)
  first.click("Start over")
  expect second.is_visible("Week 2 at a depot outside Kigali") and today(second) == "Tue"
}
