import test_tabs { css, open_tab }
import ../steps { buy }

with test_tabs

test "the masthead has the week's weather, and what has been earned so far" {
  tab = open_tab("/")
  expect tab.name_of(css(".days li:nth-child(1) .weather")) == "Sunny"
  expect tab.name_of(css(".days li:nth-child(2) .weather")) == "Rainy"
  buy(tab, 4, 0)
  tab.click("Sell to Mama Keza's Kitchen")
  expect tab.texts(css("#cash, #earned, #next-star")) == ["26,300 RWF", "1,300 RWF", "41,000 RWF"]
}

test "the title stays clear of the days in a narrow window" {
  set_time_limit(2m)
  tab = open_tab("/")
  tab.resize(900, 700)
  buy(tab, 4, 0)
  expect not tab.overflows_horizontally(css("hgroup"))
}
