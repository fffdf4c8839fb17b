import test_tabs { css, open_tab, wait }
import ./setup { market, mugishas_first }
import ./steps {
  advice, buy, cash, lift, mark, offer, pass_night, progress_of, sell_to_kitchen, slip, spot, tag,
  today, toggle_covers,
}

with test_tabs

test "the first day in README.md goes as it says, with any of Mugisha's bunches" {
  set_time_limit(2m)
  bunch = mugishas_first + each(0..3)
  tab = open_tab("/")
  wait(2s)
  expect today(tab) == "Mon" and cash(tab) == "25,000 RWF"
  tab.click(sell_to_kitchen)
  expect cash(tab) == "30,500 RWF"
  tab.drag(offer(bunch), spot(6))
  expect cash(tab) == "27,300 RWF"
  tab.drag(spot(4), slip(market))
  expect mark(tab, 4) == "Market Tue"

  tab.click("Close up")
  wait(3s)
  expect today(tab) == "Tue" and cash(tab) == "33,300 RWF"
  expect advice(tab).ends_with("Kimironko Market collected 1 bunch for 6,000 RWF.")
  expect tag(tab, 6).starts_with("Turning")
  tab.click("Sell to Kimironko Market")
  expect cash(tab) == "39,300 RWF" and tag(tab, 6) == ""
}

test "the mornings bring what the tags forecast" {
  tab = open_tab("/")
  expect tag(tab, 8) == "Green T T Y" and tag(tab, 7) == "Yellow S S ×"
  for _ in 0..2 {
    pass_night(tab)
    expect tab.texts(css("#spot-7 b, #spot-8 b")) == ["Spotted", "Turning"]
  }

  pass_night(tab)
  expect tab.texts(css("#spot-7 b, #spot-8 b")) == ["Yellow"] and today(tab) == "Thu"
  expect advice(tab).contains("2 bunches spoiled")
}

test "a tent of bunches from Monday fills Tuesday's order" {
  tab = open_tab("/")
  lift(tab, offer(mugishas_first))
  expect advice(tab) == "Choose an empty spot to buy this bunch for 3,200 RWF."
  tab.click(spot(6))
  buy(tab, 10, 9)
  toggle_covers(tab, [6, 7, 8, 9])
  pass_night(tab)
  expect advice(tab)
    == "Mwaramutse! Overnight, 3 bunches began to turn, 1 bunch went yellow, 1 bunch got spots."
  for _ in 0..3 { tab.click("Sell to Kimironko Market") }
  expect cash(tab) == "36,600 RWF" and progress_of(tab, market) == "3 sold"
}
