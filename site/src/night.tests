import test_tabs { css, open_tab, wait }
import ./setup { gasanas_first }
import ./steps { cash, move, offer, sell_to_kitchen, today }

with test_tabs

test "closing up asks first if a buyer could still be served" {
  tab = open_tab("/")
  tab.click("Close up")
  expect tab.is_visible("Mama Keza's Kitchen is still waiting")
  tab.click("Go back")
  wait(3s)
  expect today(tab) == "Mon"

  tab.click(sell_to_kitchen)
  tab.click("Close up")
  wait(3s)
  expect today(tab) == "Tue" and tab.is_disabled("Undo") and tab.count(offer(gasanas_first)) == 0
}

test "nothing can be done in the night, and closing up twice passes one night" {
  tab = open_tab("/")
  tab.click("Close up")
  tab.click("Close anyway")
  wait(1s)
  tab.click("Close up")
  tab.click(sell_to_kitchen)
  expect tab.count(css(".toast")) == 0
  expect tab.is_disabled(css(".covers")) and tab.is_disabled("Undo")
  wait(10s)
  expect today(tab) == "Tue" and cash(tab) == "25,000 RWF" and tab.count(css(".toast")) == 0
}

test "the fruit is seen to ripen under the moon, before the morning comes" {
  tab = open_tab("/")
  tab.click(sell_to_kitchen)
  tab.click("Close up")
  expect tab.count(css(".sun")) == 1 and tab.count(css(".shelved[data-stage=turning]")) == 1
  wait(2350ms)
  expect tab.count(css(".moon")) == 1 and tab.count(css(".shelved[data-stage=turning]")) == 0
  expect today(tab) == "Mon"
}

test "a reload in the night wakes up in the morning" {
  tab = open_tab("/")
  tab.click(sell_to_kitchen)
  tab.click("Close up")
  wait(1s)
  tab.reload()
  move(tab, 7, 0)
  expect today(tab) == "Tue" and tab.texts(css("#spot-0 b")) == ["Spotted"]
}
