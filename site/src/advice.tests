import test_tabs { css, open_tab }
import ./setup { juice_bar, kiosk, market }
import ./steps { advice, cash, lift, move, pass_night, sell_to_kitchen, set_aside, spot, tag }

with test_tabs

test "the news tells of each bunch that was set aside, and was collected, was left or spoiled" {
  tab = open_tab("/")
  for number in [4, 8, 17] { set_aside(tab, number, market) }
  set_aside(tab, 7, juice_bar)
  pass_night(tab)
  expect advice(tab)
    == "Mwaramutse! Overnight, 1 bunch began to turn, 1 bunch went yellow, 1 bunch got spots."
      + " Kimironko Market collected 2 bunches for 12,000 RWF."
      + " Kimironko Market left 1 bunch, as it takes only turning or yellow fruit."
  expect cash(tab) == "37,000 RWF" and tab.texts(css(".mark")) == ["Juice bar Thu !"]
  expect tag(tab, 17).starts_with("Green")

  pass_night(tab)
  expect not advice(tab).contains("Market") and not advice(tab).contains("Juice Bar")
  pass_night(tab)
  expect advice(tab).ends_with("spoiled. 1 bunch set aside for Kiyovu Juice Bar spoiled.")
  expect cash(tab) == "37,000 RWF" and tab.count(css(".mark")) == 0
}

test "the advice gives the warmth and tonight's gas at the spot of the bunch in hand" {
  tab = open_tab("/")
  lift(tab, spot(17))
  expect advice(tab).starts_with("This bunch is at 20°, with no gas to speak of tonight.")
  tab.press("escape")
  lift(tab, spot(8))
  expect advice(tab).starts_with("This bunch is at 24°, with plenty of gas tonight.")
  tab.press("escape")
  move(tab, 17, 13)
  lift(tab, spot(13))
  expect advice(tab).starts_with("This bunch is at 20°, with a little gas tonight.")
}

test "nobody is said to be waiting for fruit that's set aside" {
  tab = open_tab("/")
  set_aside(tab, 8, kiosk)
  expect advice(tab).starts_with("Mama Keza's Kitchen is waiting")
  set_aside(tab, 17, kiosk)
  expect advice(tab).starts_with("Each tag shows") and tab.is_disabled(sell_to_kitchen)
  tab.click("Close up")
  expect tab.count(css("dialog")) == 0
}
