import test_tabs { BrowserTab, css, open_tab }
import ../steps { buy, cash, end_the_week, pass_night, lift, skip_to, spot, today }

with test_tabs

// It buys two bunches at 3,200, and sells one at 5,500 and three at 6,000.
fn trade_a_little(tab: BrowserTab) {
  buy(tab, 9, 6)
  buy(tab, 10, 16)
  lift(tab, spot(17))
  tab.click("Sell to Mama Keza's Kitchen")
  pass_night(tab)
  for _ in 0..3 { tab.click("Sell to Kimironko Market") }
}

test "the week closes with its earnings, and the fate of every bunch" {
  set_time_limit(2m)
  tab = open_tab("/")
  trade_a_little(tab)
  end_the_week(tab)
  expect tab.texts(css("#earnings, #money > div, #fates")) == [
    "20,300 RWF earned",
    "Sales 23,500 RWF",
    "Cost of bunches sold −3,200 RWF",
    "Cost of bunches spoiled 0 RWF",
    "Of 6 bunches: 4 sold, 1 spoiled, 1 still shelved.",
  ]
  expect tab.texts(css(".stars li")) == ["41,000", "78,000", "94,000"]
    and tab.count(css(".won")) == 0
  rows = tab.texts(css("tbody tr"))
  expect rows.size == 13
    and rows[..3] == [
      "Mon Mama Keza's Kitchen 1 of 1 5,500",
      "Tue Kimironko Market 3 of 3 18,000",
      "Wed Nyamirambo Kiosk 0 of 3 0",
    ]
}

test "a week can lose money" {
  tab = open_tab("/")
  buy(tab, 4, 0)
  end_the_week(tab)
  expect tab.texts(css("#earnings")) == ["−4,200 RWF earned"]
  expect tab.count(css("#best")) == 0
}

test "a week can be tried again, and its best is remembered" {
  set_time_limit(3m)
  tab = open_tab("/")
  trade_a_little(tab)
  end_the_week(tab)
  expect tab.count(css("#best")) == 0
  tab.click("Try this week again")
  expect today(tab) == "Mon" and cash(tab) == "25,000 RWF"
  end_the_week(tab)
  expect tab.is_visible("Your best at this week is 20,300 RWF.")

  tab.click("Start week 2")
  expect tab.is_visible("Week 2 at a depot outside Kigali")
  end_the_week(tab)
  expect tab.count(css("#best")) == 0
}

test "the last week that can be numbered has its earnings, and no week after it" {
  tab = open_tab("/")
  skip_to(tab, 7, week: Int.max_value())
  expect tab.texts(css("#earnings, .earnings button"))
    == ["0 RWF earned", "Try this week again", "Start this season over"]
}

test "a season is cut short at the last week that can be numbered" {
  tab = open_tab("/")
  skip_to(tab, 7, week: Int.max_value() - 1)
  tab.click("Start week {Int.max_value()}")
  end_the_week(tab)
  expect tab.count(css("#season tbody tr")) == 3 and tab.count(css(".earnings .primary")) == 0
}

test "the table of orders has room for its money on a tablet" {
  set_time_limit(2m)
  tab = open_tab("/")
  tab.resize(1024, 768)
  skip_to(tab, 7)
  expect not tab.overflows_horizontally(css(".outcomes"))
}
