import test_tabs { css, open_tab }
import ./setup { market, mugishas_first }
import ./steps {
  advice, buy, cash, lift, offer, pass_night, progress_of, spot, tag, today, toggle_covers,
}

with test_tabs

test "the mornings bring what the tags forecast" {
  tab = open_tab("/")
  expect tag(tab, 8) == "Green T T Y" and tag(tab, 7) == "Yellow S S ×"
  for _ in 0..2 {
    pass_night(tab)
    expect tab.texts(css("#spot-7 b, #spot-8 b")) == ["Spotted", "Turning"]
  }

  pass_night(tab)
  expect tab.texts(css("#spot-7 b, #spot-8 b")) == ["Yellow"] and today(tab) == "Thu"
  expect advice(tab).contains("2 bunches spoiled")
}

test "a tent of bunches from Monday fills Tuesday's order" {
  tab = open_tab("/")
  lift(tab, offer(mugishas_first))
  expect advice(tab) == "Choose an empty spot to buy this bunch for 3,200 RWF."
  tab.click(spot(6))
  buy(tab, 10, 9)
  toggle_covers(tab, [6, 7, 8, 9])
  pass_night(tab)
  expect advice(tab)
    == "Mwaramutse! Overnight, 3 bunches began to turn, 1 bunch went yellow, 1 bunch got spots."
  for _ in 0..3 { tab.click("Sell to Kimironko Market") }
  expect cash(tab) == "36,600 RWF" and progress_of(tab, market) == "3 sold"
}
