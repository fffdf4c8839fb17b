import test_tabs { css, open_tab }
import ../setup { game_at, gasanas_first, load }
import ../steps { buy, end_the_week, trade_a_little }

with test_tabs

test "the week closes with its earnings, and the fate of every bunch" {
  set_time_limit(2m)
  tab = open_tab("/")
  trade_a_little(tab)
  end_the_week(tab)
  expect tab.texts(css("#earnings, #money > div, #fates")) == [
    "20,300 RWF earned",
    "Sales 23,500 RWF",
    "Cost of bunches sold −3,200 RWF",
    "Cost of bunches spoiled 0 RWF",
    "Of 6 bunches: 4 sold, 1 spoiled, 1 still shelved.",
  ]
  expect tab.texts(css(".stars li")) == ["41,000", "78,000", "94,000"]
    and tab.count(css(".won")) == 0
  rows = tab.texts(css("tbody tr"))
  expect rows.size == 13
    and rows[..3] == [
      "Mon Mama Keza's Kitchen 1 of 1 5,500",
      "Tue Kimironko Market 3 of 3 18,000",
      "Wed Nyamirambo Kiosk 0 of 3 0",
    ]
}

test "a week can lose money" {
  tab = open_tab("/")
  buy(tab, gasanas_first, 0)
  end_the_week(tab)
  expect tab.texts(css("#earnings")) == ["−4,200 RWF earned"]
  expect tab.count(css("#best")) == 0
}

test "the last week that can be numbered has its earnings, and no week after it" {
  tab = open_tab("/")
  load(tab, game_at(:week_end, first_week: Int.max_value()))
  expect tab.texts(css("#earnings, .earnings button"))
    == ["0 RWF earned", "Try this week again", "Start this season over"]
}

test "a season is cut short at the last week that can be numbered" {
  tab = open_tab("/")
  load(tab, game_at(:week_end, first_week: Int.max_value() - 1))
  tab.click("Start week {Int.max_value()}")
  end_the_week(tab)
  expect tab.count(css("#season tbody tr")) == 3 and tab.count(css(".earnings .primary")) == 0
}
