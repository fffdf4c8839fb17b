import test_tabs { css, open_tab, wait }
import ../setup { game_at, gasanas_first, load }
import ../steps { buy, cash, offer, pass_night, pass_nights, spot, was_told }

with test_tabs

test "each cyclist shows a price, which is paid when a bunch is shelved" {
  tab = open_tab("/")
  expect tab.texts(css(".bicycle p"))
    == ["Gasana 4,200 RWF each", "Ineza 4,100 RWF each", "Mugisha 3,200 RWF each"]
  tab.click("Mugisha's green bunch 2, 3,200 RWF")
  expect cash(tab) == "25,000 RWF"
  tab.click(spot(0))
  expect cash(tab) == "21,800 RWF" and tab.texts(css("#spot-0 b")) == ["Green"]
  expect tab.count(offer(10)) == 0 and tab.count(css(".load button")) == 7
}

test "Undo puts a bunch back on its bicycle, and gives the money back" {
  tab = open_tab("/")
  buy(tab, gasanas_first, 0)
  tab.click("Undo")
  expect cash(tab) == "25,000 RWF"
    and tab.count(offer(gasanas_first)) == 1
    and tab.count(css("#spot-0 b")) == 0
}

test "a new bunch needs an empty spot, and stays in hand until it has one" {
  tab = open_tab("/")
  buy(tab, gasanas_first, 7)
  expect was_told(tab, "That spot is taken.") and cash(tab) == "25,000 RWF"
  tab.click(spot(0))
  expect cash(tab) == "20,800 RWF"
}

test "a double click on a spot buys one bunch" {
  tab = open_tab("/")
  tab.click(offer(gasanas_first))
  tab.double_click(spot(0))
  expect cash(tab) == "20,800 RWF" and tab.count(css(".shelved")) == 5
}

test "there's no buying on credit" {
  tab = open_tab("/")
  for index, id in [4, 5, 6, 7, 8, 9] { buy(tab, id, 9 + index) }
  buy(tab, 10, 0)
  expect was_told(tab, "That bunch costs 3,200 RWF, and you don't have enough.")
  expect cash(tab) == "1,100 RWF" and tab.count(css(".dear")) == 3
}

test "nobody rides at the weekend" {
  tab = open_tab("/")
  pass_nights(tab, 4)
  expect tab.count(css(".bicycle")) == 3
  pass_night(tab)
  expect tab.count(css(".bicycle")) == 0 and tab.has_text(css(".road"), "umuganda")
  pass_night(tab)
  expect tab.texts(css(".road"))
    == ["Nobody rides on Sunday. Sell what you can, and close the week."]
}

test "all three of a bicycle's bunches hang within its pole, which stays on the road" {
  set_time_limit(2m)
  tab = open_tab("/")

  // On Tuesday, the first bicycle is fully loaded.
  load(tab, game_at(:tuesday))
  wait(2s)
  bicycle = ".bicycle:first-child"
  for width in [320, 600, 700, 1280] {
    tab.resize(width, 800)
    pole = tab.bounding_box(css("{bicycle} .pole"))
    bunches = tab.bounding_boxes(css("{bicycle} .bunch"))
    expect bunches.size == 3 and pole.x >= tab.bounding_box(css(".road")).x
    expect bunches.all(bunch => pole.x <= bunch.x and bunch.x + bunch.width <= pole.x + pole.width)
  }
}
