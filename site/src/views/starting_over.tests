import test_tabs { css, open_tab }
import ../setup { game_at, load, mugishas_first }
import ../steps { buy, end_the_week, money, today }

with test_tabs

test "starting the season over asks first, and opens its first Monday" {
  tab = open_tab("/")
  first_monday = tab.screen()
  buy(tab, mugishas_first, 12)
  end_the_week(tab)
  tab.click("Start week 2")
  tab.click("Start this season over")
  tab.click("Cancel")
  expect money(tab) == "cash 21,800, stock 0, earned −3,200"

  tab.click("Start this season over")
  tab.click("Start over")
  expect tab.screen() == first_monday
}

test "a later season starts over from its own first week, even once a week has ended" {
  tab = open_tab("/")
  load(tab, game_at(:week_end, first_week: 7))
  tab.click("Start week 8")
  end_the_week(tab)
  tab.click("Start this season over")
  tab.click("Start over")
  expect tab.is_visible("Week 7 at a depot outside Kigali") and today(tab) == "Mon"
  expect tab.count(css(".shelved")) == 4
}

test "nothing is started over in the night" {
  tab = open_tab("/")
  tab.click("Close up")
  tab.click("Close anyway")
  expect tab.is_disabled("Start this week over") and tab.is_disabled("Start this season over")
}
