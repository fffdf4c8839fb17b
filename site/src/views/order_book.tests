import test_tabs { BrowserTab, css, open_tab }
import ../rules/season { Season }
import ../rules/week { Move }
import ../setup {
  Time, bottom_green, fridays_bus, game_at, gasanas_first, juice_bar, kiosk, kitchen, load, market,
  middle_green, mugishas_first, turning_bunch,
}
import ../steps {
  buy, cash, is_green, lift, offer, progress_of, saved_diary, sell_to_kitchen, spot, tag,
  toggle_covers, was_told,
}

with test_tabs

test "the book lists the orders that have come in, by their day" {
  tab = open_tab("/")
  expect tab.texts(css("aside h2")) == ["Today Monday", "Tomorrow Tuesday", "Wednesday", "Thursday"]
  expect tab.texts(css(".wish")) == [
    "1 green at 5,500 RWF",
    "3 turning or yellow at 6,000 RWF",
    "3 yellow at 8,500 RWF",
    "1 yellow or spotted at 6,000 RWF",
  ]
  expect tab.count(css(".sell")) == 1
}

test "with nothing in hand, Sell one takes the ripest bunch that fits" {
  tab = open_tab("/")
  expect progress_of(tab, kitchen) == "0 sold, 2 ready on the shelves"
  tab.click(sell_to_kitchen)
  expect cash(tab) == "30,500 RWF" and tab.count(css("#spot-8 b")) == 0
  expect tab.is_visible("Filled") and tab.count(css(".sell")) == 0
}

test "a bunch in hand is the one that's sold" {
  tab = open_tab("/")
  tab.click(spot(17))
  expect tab.count(css(".keen")) == 1
  tab.click(sell_to_kitchen)
  expect tab.count(css("#spot-17 b")) == 0 and tab.count(css("#spot-8 b")) == 1
}

test "a buyer turns down the wrong stage" {
  tab = open_tab("/")
  tab.click(spot(7))
  expect tab.count(css(".keen")) == 0
  tab.click(sell_to_kitchen)
  expect was_told(tab, "Mama Keza's Kitchen takes only green fruit, and that bunch is yellow.")
  expect cash(tab) == "25,000 RWF"
}

test "no order lights up for a bunch until it's off its bicycle" {
  tab = open_tab("/")
  lift(tab, offer(gasanas_first))
  expect tab.count(css(".keen")) == 0 and tab.texts(css(".sell")) == ["Sell one"]
  tab.press_in(spot(0), "enter")
  lift(tab, spot(0))
  expect tab.count(css(".keen")) == 1 and tab.texts(css(".sell")) == ["Sell this"]

  // On Wednesday there's nothing for the kiosk.
  load(tab, game_at(:wednesday))
  lift(tab, offer(20))
  expect tab.is_disabled("Sell to Nyamirambo Kiosk")
}

test "an order counts the bunches that will be at its stage on its day" {
  tab = open_tab("/")

  // Tomorrow, the turning bunch will be yellow, and the yellow one's neighbor will be turning.
  expect progress_of(tab, market) == "2 on course to be ready"

  // By Wednesday nothing will be yellow, and on Thursday that neighbor will be.
  expect progress_of(tab, kiosk) == "0 on course to be ready"
  expect progress_of(tab, juice_bar) == "1 on course to be ready"
  buy(tab, mugishas_first, 6)
  expect progress_of(tab, market) == "3 on course to be ready" and is_green(tab, market)
  toggle_covers(tab, [7])
  expect progress_of(tab, market) == "1 on course to be ready"
}

test "next week's first orders and its weather show from Friday, unless the season ends first" {
  tab = open_tab("/")
  load(tab, game_at(:thursday))
  expect not tab.is_visible("Next week")
  wishes: List<Text> = [
    "1 green at 5,000 RWF",
    "3 turning or yellow at 5,500 RWF",
    "3 yellow at 9,000 RWF",
    "2 spotted at 9,500 RWF",
  ]
  for day in [Time.friday, :saturday, :sunday] {
    load(tab, game_at(day))
    expect tab.is_visible("Next week") and tab.count(css("#next-week button")) == 0
    expect tab.texts(css("#next-week .day")) == ["Monday", "Tuesday", "Wednesday", "Thursday"]
    expect tab.texts(css("#next-week .wish")) == wishes
  }

  for index, shop in ["School", "Market", "Kiosk", "Bakery"] {
    expect tab.texts(css("#next-week h3"))[index].contains(shop)
  }

  foretold = weather_in(tab, "#next-week")
  expect foretold != weather_in(tab, ".days")
  load(tab, game_at(:monday, week: 2))
  expect tab.texts(css(".wish")) == wishes and weather_in(tab, ".days") == foretold
  for week in 2..=4 {
    load(tab, game_at(:friday, week: week))
    expect tab.is_visible("Next week") == (week < 4)
  }
}

fn weather_in(tab: BrowserTab, part: Str) -> List<Text> {
  List.filled_by(7, day => tab.name_of(css("{part} li:nth-child({day + 1}) .weather")))
}

const stages_by_shop: List<(Text, Text)> = [
  ("Mama Keza's Kitchen", "green"),
  ("Remera School", "green"),
  ("Lake Kivu Lodge", "green"),
  ("Huye Night Bus", "turning"),
  ("Kimironko Market", "turning or yellow"),
  ("Nyamirambo Kiosk", "yellow"),
  ("Hotel Umucyo", "yellow"),
  ("Gasabo Wedding", "yellow"),
  ("Kiyovu Juice Bar", "yellow or spotted"),
  ("Kacyiru Bakery", "spotted"),
  ("Kalisa the Brewer", "spotted"),
]

test "every shop's slip names the stages that it takes" {
  tab = open_tab("/")
  var seen = Set<Text>()
  for week in 1..=4 {
    for day in [Time.monday, :wednesday, :friday] {
      load(tab, game_at(day, first_week: week))
      wishes = tab.texts(css(".wish"))
      for index, heading in tab.texts(css("article h3")) {
        (shop, stages) = stages_by_shop.first_where(((shop, _)) => heading.starts_with(shop))
          else panic("no such shop")
        expect wishes[index][2..].starts_with("{stages} at ")
        seen.add(shop)
      }
    }
  }

  expect seen.size == stages_by_shop.size
}

test "an order counts what it will collect, and nothing that's set aside for another" {
  tab = open_tab("/")

  // The market will leave the bunch at spot 17, which will still be green.
  load(tab, game_at(:monday, after: [
    :set_aside(turning_bunch, market),
    :set_aside(bottom_green, market),
    :set_aside(middle_green, juice_bar),
  ]))
  expect tab.texts(css(".progress")) == [
    "0 sold, 0 ready on the shelves",
    "2 set aside (1 not on course), 1 on course to be ready",
    "0 on course to be ready",
    "1 set aside, 1 on course to be ready",
  ]
  expect tab.is_disabled(sell_to_kitchen) and tab.count(css(".enough")) == 1
}

test "Sell one sells from the shelves while a bicycle's bunch is in hand, and leaves it there" {
  tab = open_tab("/")
  lift(tab, offer(mugishas_first))
  tab.click(sell_to_kitchen)
  expect cash(tab) == "30,500 RWF" and tab.count(css("#spot-8 b, .toast")) == 0
  expect tab.attribute(offer(mugishas_first), "aria-pressed") == "true"
  tab.click(spot(6))
  expect cash(tab) == "27,300 RWF" and tab.texts(css("#spot-6 b")) == ["Green"]
}

test "Sell one puts the covers down" {
  tab = open_tab("/")
  tab.click("Covers (4)")
  expect tab.attribute(css(".covers"), "aria-pressed") == "true"
  tab.click(sell_to_kitchen)
  expect cash(tab) == "30,500 RWF" and tag(tab, 8) == ""
  expect tab.attribute(css(".covers"), "aria-pressed") == "false"
  tab.click(spot(0))
  expect tab.count(css(".tent")) == 0 and tab.is_visible("Covers (4)")
}

// Returns the moves that a press of an order's button makes, and takes them back.
fn press_sell(tab: BrowserTab, order: Int) -> List<Move> {
  before = saved_diary(tab).moves.size
  tab.press_in(css("#order-{order} .sell"), "enter")
  made: List<Move> = saved_diary(tab).moves[before..]
  tab.press_in(spot(0), "ctrl+z")
  made
}

test "whatever is in hand, a slip's button does what it says" {
  set_time_limit(2m)

  // Each of these orders has fruit waiting for it.
  (day, order) = each((Time.monday, kitchen), (Time.tuesday, market), (Time.friday, fridays_bus))
  tab = open_tab("/")
  load(tab, game_at(day))
  depot = saved_diary(tab).replay(Season(1, [])).depot
  with_empty_hand = press_sell(tab, order)
  expect with_empty_hand.size == 1
  tab.click(css(".covers"))
  expect press_sell(tab, order) == with_empty_hand

  for id, bunch in depot.bunches {
    if bunch.spot() is some(at) {
      lift(tab, spot(at))
      expect tab.texts(css("#order-{order} .sell")) == ["Sell this"]
      is_wanted = asks_for(depot.orders[order].shop, bunch.stage())
      expect press_sell(tab, order) == if is_wanted { [Move.sell(id, order)] } else { [] }
    } else if tab.count(offer(id)) > 0 {
      lift(tab, offer(id))
      expect tab.texts(css("#order-{order} .sell")) == ["Sell one"]
      expect press_sell(tab, order) == with_empty_hand
    }
  }
}
