// Sets bunches aside, from the first Monday to their collection.
import random
import test_tabs { BrowserTab, css, open_tab }
import ./rules/diary { Diary }
import ./rules/room { spot_count }
import ./rules/season { Season }
import ./rules/week { Move, Week }
import ./setup { game_at, juice_bar, kiosk, kitchen, load, lodge, market, mugishas_first }
import ./steps {
  advice, buy, cash, end_the_week, is_green, lift, mark, money, move, offer, pass_night,
  pass_nights, progress_of, sell_to_kitchen, set_aside, shelve, slip, spot, tag, today, was_told,
}
import ./words

with test_tabs

test "the market collects its bunch on Tuesday, for good" {
  tab = open_tab("/")
  set_aside(tab, 4, market)
  expect money(tab) == "cash 25,000, stock 0, earned 0" and tag(tab, 4) == "Turning Y"
  expect progress_of(tab, market) == "1 set aside, 2 on course to be ready"

  pass_night(tab)
  expect tag(tab, 4) == "" and money(tab) == "cash 31,000, stock 0, earned 6,000"
  expect advice(tab).ends_with("Kimironko Market collected 1 bunch for 6,000 RWF.")
  expect progress_of(tab, market) == "1 sold, 1 ready on the shelves" and tab.is_disabled("Undo")
  shown = tab.screen()
  tab.press_in(spot(0), "ctrl+z")
  tab.reload()
  expect tab.screen() == shown
  tab.click("Sell to Kimironko Market")
  expect cash(tab) == "37,000 RWF"
}

test "a bunch for the kiosk counts for nobody else, and is stock until it's collected" {
  tab = open_tab("/")
  buy(tab, mugishas_first, 6)
  expect tab.texts(css(".progress")) == [
    "0 sold, 3 ready on the shelves",
    "3 on course to be ready",
    "1 on course to be ready",
    "2 on course to be ready",
  ]
  set_aside(tab, 6, kiosk)
  expect tab.texts(css(".progress")) == [
    "0 sold, 2 ready on the shelves",
    "2 on course to be ready",
    "1 set aside, 1 on course to be ready",
    "1 on course to be ready",
  ]
  expect tag(tab, 6) == "Green T Y"
  pass_night(tab)
  expect money(tab) == "cash 21,800, stock 3,200, earned 0"
  pass_night(tab)
  expect money(tab) == "cash 30,300, stock 0, earned 5,300"
}

test "Sell one passes over a bunch that's set aside, and its release can be undone" {
  tab = open_tab("/")
  set_aside(tab, 8, juice_bar)
  expect progress_of(tab, kitchen) == "0 sold, 1 ready on the shelves"
  expect progress_of(tab, market) == "1 on course to be ready"
  tab.click(sell_to_kitchen)
  expect tag(tab, 17) == "" and mark(tab, 8) == "Juice bar Thu"

  lift(tab, spot(8))
  tab.click("Release from Kiyovu Juice Bar on Thursday")
  expect mark(tab, 8) == "" and progress_of(tab, market) == "2 on course to be ready"
  tab.reload()
  tab.click("Undo")
  expect mark(tab, 8) == "Juice bar Thu" and progress_of(tab, market) == "1 on course to be ready"
}

test "one more than the order's quantity is refused, and so is a bunch on a bicycle" {
  tab = open_tab("/")
  buy(tab, mugishas_first, 6)
  set_aside(tab, 8, juice_bar)
  saved = tab.stored(:local, "diary")
  set_aside(tab, 6, juice_bar)
  expect was_told(tab, "Kiyovu Juice Bar wants only 1 bunch, and you've set that many aside.")
  lift(tab, offer(10))
  tab.click("Set aside for Kiyovu Juice Bar on Thursday")
  expect was_told(tab, "Put the bunch on a shelf first.")
  expect tab.stored(:local, "diary") == saved and tab.texts(css(".mark")) == ["Juice bar Thu"]
}

test "selling a bunch by hand ends its arrangement" {
  set_time_limit(2m)
  tab = open_tab("/")
  set_aside(tab, 8, juice_bar)
  tab.drag(spot(8), slip(kitchen))
  expect cash(tab) == "30,500 RWF" and progress_of(tab, juice_bar) == "0 on course to be ready"
  pass_nights(tab, 3)
  expect today(tab) == "Thu" and cash(tab) == "30,500 RWF"
}

test "setting a bunch aside for another order ends its first arrangement" {
  tab = open_tab("/")
  set_aside(tab, 8, juice_bar)
  set_aside(tab, 8, market)
  expect progress_of(tab, juice_bar) == "0 on course to be ready"
  pass_night(tab)
  expect cash(tab) == "31,000 RWF"
  pass_nights(tab, 2)
  expect today(tab) == "Thu" and cash(tab) == "31,000 RWF"
}

test "the mark goes with a bunch that changes places" {
  tab = open_tab("/")
  set_aside(tab, 4, market)
  move(tab, 4, 17)
  expect mark(tab, 17) == "Market Tue" and mark(tab, 4) == ""
  pass_night(tab)
  expect tag(tab, 17) == "" and tag(tab, 4).starts_with("Green") and cash(tab) == "31,000 RWF"
}

test "next week's orders are refused, and Sunday's collection belongs to its own week" {
  set_time_limit(3m)
  tab = open_tab("/")
  tab.resize(1280, 1600)
  load(tab, game_at(:friday))
  shelve(tab, "Eric's green bunch 1, 3,100 RWF", 12)
  expect tab.texts(css("#next-week .progress"))[0] == "1 on course to be ready"
  tab.drag(spot(12), css("#next-week article", showing: "Remera School"))
  expect was_told(tab, "A bunch can be set aside only for this week's orders.")
  expect tab.count(css(".mark")) == 0

  set_aside(tab, 12, lodge)
  expect tab.texts(css("#next-week .progress"))[0] == "0 on course to be ready"
  pass_nights(tab, 2)
  expect today(tab) == "Sun" and cash(tab) == "29,400 RWF"
  end_the_week(tab)
  expect tab.texts(css("#earnings")) == ["4,400 RWF earned"]
  expect tab.texts(css("tbody tr")).has("Sun Lake Kivu Lodge 1 of 3 7,500")

  // The bunch is the only green one in the film's last hours.
  tab.type("Hour of the week", "143")
  expect tab.count(css(".shelved[data-stage=green]")) == 1
  tab.type("Hour of the week", "144")
  expect tab.count(css(".shelved[data-stage=green]")) == 0

  tab.click("Start week 2")
  expect cash(tab) == "29,400 RWF" and tab.count(css(".mark")) == 0 and tag(tab, 12) == ""
}

test "a slip warns of its own bunches that aren't on course, however many others are" {
  tab = open_tab("/")
  buy(tab, mugishas_first, 6)
  set_aside(tab, 17, juice_bar)
  expect not is_green(tab, juice_bar)
  expect progress_of(tab, juice_bar) == "1 set aside (1 not on course), 2 on course to be ready"
  move(tab, 17, 1)
  expect progress_of(tab, juice_bar) == "1 set aside, 3 on course to be ready"
    and is_green(tab, juice_bar)

  for _ in 0..2 { tab.click("Undo") }
  for number in [17, 4] { set_aside(tab, number, market) }
  expect progress_of(tab, market) == "2 set aside (1 not on course), 3 on course to be ready"
  expect not is_green(tab, market)
}

test "a slip isn't green with two of its bunches off course, and its shop leaves them both" {
  tab = open_tab("/")
  buy(tab, mugishas_first, 6)
  for number in [7, 17] { set_aside(tab, number, market) }
  expect mark(tab, 7) == "Market Tue !" and mark(tab, 17) == "Market Tue !"
  expect progress_of(tab, market) == "2 set aside (2 not on course), 3 on course to be ready"
  expect not is_green(tab, market)

  pass_night(tab)
  expect cash(tab) == "21,800 RWF" and progress_of(tab, market) == "0 sold, 3 ready on the shelves"
  expect advice(tab)
    .ends_with("Kimironko Market left 2 bunches, as it takes only turning or yellow fruit.")
}

// The bunches that are set aside for an order, and that it hasn't got once its morning has come.
fn count_missed(week: Week, order: Int) -> Int {
  nights = week.depot.orders[order].due - week.depot.day()
  then = week.after_all(List.filled(nights, Move.close_up)).depot
  var missed = 0
  for id, bunch in week.depot.bunches {
    if bunch.set_aside_for == order and not then.bunches[id].is_sold_to(order) { missed += 1 }
  }

  missed
}

// Returns how many of the slips warn though they have enough bunches on course.
fn check_slips(tab: BrowserTab, week: Week) -> Int {
  var warning_alone = 0
  for index, order in week.depot.orders {
    if not order.posted <= week.depot.day() < order.due { continue }
    (aside, missed) = (week.depot.count_set_aside(index), count_missed(week, index))
    warning_mark = "{words.short_shop(order.shop)} {words.short_day(order.due)} !"
    expect tab.texts(css(".mark")).count(text => text == warning_mark) == missed

    (_, last_word) =
      (" " + progress_of(tab, index).replace(" on course to be ready", "")).cut_last(' ')
    ready = last_word?.to_int() else panic("the slip has no count")
    expect is_green(tab, index) == (missed == 0 and ready >= order.quantity)
    brackets = if missed == 0 { "" } else { " ({missed} not on course)" }
    opening = if aside == 0 { "" } else { "{aside} set aside{brackets}, " }
    expect progress_of(tab, index) == "{opening}{ready} on course to be ready"
    if missed > 0 and ready >= order.quantity { warning_alone += 1 }
  }

  warning_alone
}

test "in weeks of random moves, each slip counts what its shop will miss, and is then never green" {
  set_time_limit(3m)
  tab = open_tab("/")
  var rng = random.new(1), warning_alone = 0
  for number in 1..=8 {
    season = Season(number, [])
    var saved = Diary(number)
    for _ in 0..6 {
      depot = saved.replay(season).depot
      for _ in 0..120 {
        (id, to) = (rng.below(depot.bunches.size), rng.below(spot_count))
        moves: List<Move> = [
          :buy(id, to),
          :move(id, to),
          :set_aside(id, rng.below(depot.orders.size)),
          :toggle_cover(to),
        ]
        saved.record(moves[rng.below(moves.size)], season) catch _ { continue }
      }

      load(tab, saved)
      warning_alone += check_slips(tab, saved.replay(season))
      saved.record(:close_up, season)
    }
  }

  expect warning_alone > 0
}
