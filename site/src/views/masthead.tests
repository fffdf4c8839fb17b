import test_tabs { css, open_tab }
import ../setup { game_at, gasanas_first, load, mugishas_first }
import ../steps { buy, lift, money, sell_to_kitchen, spot }

with test_tabs

test "the masthead has the week's weather, and what has been earned so far" {
  tab = open_tab("/")
  expect tab.name_of(css(".days li:nth-child(1) .weather")) == "Sunny"
  expect tab.name_of(css(".days li:nth-child(2) .weather")) == "Rainy"
  buy(tab, gasanas_first, 0)
  tab.click(sell_to_kitchen)
  expect tab.texts(css("#cash, #stock, #earned, #next-star"))
    == ["26,300 RWF", "4,200 RWF", "5,500 RWF", "41,000 RWF"]
}

test "a bunch is stock until it's sold" {
  tab = open_tab("/")
  buy(tab, mugishas_first, 0)
  expect money(tab) == "cash 21,800, stock 3,200, earned 0"
  lift(tab, spot(0))
  tab.click(sell_to_kitchen)
  expect money(tab) == "cash 27,300, stock 0, earned 2,300"
}

test "the masthead says which weeks make up the season" {
  tab = open_tab("/")
  load(tab, game_at(:week_end, first_week: 7))
  tab.click("Start week 8")
  expect tab.texts(css("#season-weeks")) == ["The season runs from week 7 to 10"]
}
