import test_tabs { css, open_tab, wait }
import ./setup { game_at, gasanas_first, juice_bar, kiosk, load, market, mugishas_first }
import ./steps {
  advice, buy, cash, lift, move, offer, pass_night, progress_of, sell_to_kitchen, set_aside, spot,
  tag, today, toggle_covers,
}

with test_tabs

test "the mornings bring what the tags forecast" {
  tab = open_tab("/")
  expect tag(tab, 8) == "Green T T Y" and tag(tab, 7) == "Yellow S S ×"
  for _ in 0..2 {
    pass_night(tab)
    expect tab.texts(css("#spot-7 b, #spot-8 b")) == ["Spotted", "Turning"]
  }

  pass_night(tab)
  expect tab.texts(css("#spot-7 b, #spot-8 b")) == ["Yellow"] and today(tab) == "Thu"
  expect advice(tab).contains("2 bunches spoiled")
}

test "a tent of bunches from Monday fills Tuesday's order" {
  tab = open_tab("/")
  lift(tab, offer(mugishas_first))
  expect advice(tab) == "Choose an empty spot to buy this bunch for 3,200 RWF."
  tab.click(spot(6))
  buy(tab, 10, 9)
  toggle_covers(tab, [6, 7, 8, 9])
  pass_night(tab)
  expect advice(tab)
    == "Mwaramutse! Overnight, 3 bunches began to turn, 1 bunch went yellow, 1 bunch got spots."
  for _ in 0..3 { tab.click("Sell to Kimironko Market") }
  expect cash(tab) == "36,600 RWF" and progress_of(tab, market) == "3 sold"
}

test "closing up asks first if a buyer could still be served" {
  tab = open_tab("/")
  tab.click("Close up")
  expect tab.is_visible("Mama Keza's Kitchen is still waiting")
  tab.click("Go back")
  wait(3s)
  expect today(tab) == "Mon"

  tab.click(sell_to_kitchen)
  tab.click("Close up")
  wait(3s)
  expect today(tab) == "Tue" and tab.is_disabled("Undo") and tab.count(offer(gasanas_first)) == 0
}

test "nothing can be done in the night, and closing up twice passes one night" {
  tab = open_tab("/")
  tab.click("Close up")
  tab.click("Close anyway")
  wait(1s)
  tab.click("Close up")
  tab.click(sell_to_kitchen)
  expect tab.count(css(".toast")) == 0
  expect tab.is_disabled(css(".covers")) and tab.is_disabled("Undo")
  wait(10s)
  expect today(tab) == "Tue" and cash(tab) == "25,000 RWF" and tab.count(css(".toast")) == 0
}

test "a reload in the night wakes up in the morning" {
  tab = open_tab("/")
  tab.click(sell_to_kitchen)
  tab.click("Close up")
  wait(1s)
  tab.reload()
  move(tab, 7, 0)
  expect today(tab) == "Tue" and tab.texts(css("#spot-0 b")) == ["Spotted"]
}

test "the fruit is seen to ripen under the moon, before the morning comes" {
  tab = open_tab("/")
  tab.click(sell_to_kitchen)
  tab.click("Close up")
  expect tab.count(css(".sun")) == 1 and tab.count(css(".shelved[data-stage=turning]")) == 1
  wait(2350ms)
  expect tab.count(css(".moon")) == 1 and tab.count(css(".shelved[data-stage=turning]")) == 0
  expect today(tab) == "Mon"
}

test "the game goes on while the storage is full, and is saved once there's room" {
  set_time_limit(2m)
  tab = open_tab("/")
  load(tab, game_at(:week_end))
  tab.set_storage_full(true)
  tab.click("Try this week again")
  tab.click("Try again")
  buy(tab, gasanas_first, 0)
  pass_night(tab)
  expect tab.is_visible("Your changes couldn't be saved on this device.")

  tab.set_storage_full(false)
  move(tab, 0, 1)
  tab.reload()
  expect today(tab) == "Tue" and cash(tab) == "20,800 RWF" and tab.count(css("#spot-1 b")) == 1
}

test "the news tells of each bunch that was set aside, and was collected, was left or spoiled" {
  tab = open_tab("/")
  for number in [4, 8, 17] { set_aside(tab, number, market) }
  set_aside(tab, 7, juice_bar)
  pass_night(tab)
  expect advice(tab)
    == "Mwaramutse! Overnight, 1 bunch began to turn, 1 bunch went yellow, 1 bunch got spots."
      + " Kimironko Market collected 2 bunches for 12,000 RWF."
      + " Kimironko Market left 1 bunch, as it takes only turning or yellow fruit."
  expect cash(tab) == "37,000 RWF" and tab.texts(css(".mark")) == ["Juice bar Thu !"]
  expect tag(tab, 17).starts_with("Green")

  pass_night(tab)
  expect not advice(tab).contains("Market") and not advice(tab).contains("Juice Bar")
  pass_night(tab)
  expect advice(tab).ends_with("spoiled. 1 bunch set aside for Kiyovu Juice Bar spoiled.")
  expect cash(tab) == "37,000 RWF" and tab.count(css(".mark")) == 0
}

test "the advice gives the warmth and tonight's gas at the spot of the bunch in hand" {
  tab = open_tab("/")
  lift(tab, spot(17))
  expect advice(tab).starts_with("This bunch is at 20°, with no gas to speak of tonight.")
  tab.press("escape")
  lift(tab, spot(8))
  expect advice(tab).starts_with("This bunch is at 24°, with plenty of gas tonight.")
  tab.press("escape")
  move(tab, 17, 13)
  lift(tab, spot(13))
  expect advice(tab).starts_with("This bunch is at 20°, with a little gas tonight.")
}

test "nobody is said to be waiting for fruit that's set aside" {
  tab = open_tab("/")
  set_aside(tab, 8, kiosk)
  expect advice(tab).starts_with("Mama Keza's Kitchen is waiting")
  set_aside(tab, 17, kiosk)
  expect advice(tab).starts_with("Each tag shows") and tab.is_disabled(sell_to_kitchen)
  tab.click("Close up")
  expect tab.count(css("dialog")) == 0
}
