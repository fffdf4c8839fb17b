import test_tabs { BrowserTab, css, open_tab, wait }
import ../rules/diary { Move }
import ../setup { game_at, gasanas_first, load, mugishas_first }
import ../steps {
  buy, cash, end_the_week, lift, on_page, open_on_a_phone, pass_night, saved_diary, sell_to_kitchen,
  spot, today, was_told,
}

with test_tabs

// It buys two bunches at 3,200, and sells one at 5,500 and three at 6,000.
fn trade_a_little(tab: BrowserTab) {
  buy(tab, mugishas_first, 6)
  buy(tab, 10, 16)
  lift(tab, spot(17))
  tab.click(sell_to_kitchen)
  pass_night(tab)
  for _ in 0..3 { tab.click("Sell to Kimironko Market") }
}

test "the week closes with its earnings, and the fate of every bunch" {
  set_time_limit(2m)
  tab = open_tab("/")
  trade_a_little(tab)
  end_the_week(tab)
  expect tab.texts(css("#earnings, #money > div, #fates")) == [
    "20,300 RWF earned",
    "Sales 23,500 RWF",
    "Cost of bunches sold −3,200 RWF",
    "Cost of bunches spoiled 0 RWF",
    "Of 6 bunches: 4 sold, 1 spoiled, 1 still shelved.",
  ]
  expect tab.texts(css(".stars li")) == ["41,000", "78,000", "94,000"]
    and tab.count(css(".won")) == 0
  rows = tab.texts(css("tbody tr"))
  expect rows.size == 13
    and rows[..3] == [
      "Mon Mama Keza's Kitchen 1 of 1 5,500",
      "Tue Kimironko Market 3 of 3 18,000",
      "Wed Nyamirambo Kiosk 0 of 3 0",
    ]
}

test "a week can lose money" {
  tab = open_tab("/")
  buy(tab, gasanas_first, 0)
  end_the_week(tab)
  expect tab.texts(css("#earnings")) == ["−4,200 RWF earned"]
  expect tab.count(css("#best")) == 0
}

test "a week can be tried again, and its best is remembered" {
  set_time_limit(3m)
  tab = open_tab("/")
  trade_a_little(tab)
  end_the_week(tab)
  expect tab.count(css("#best")) == 0
  tab.click("Try this week again")
  tab.click("Try again")
  expect today(tab) == "Mon" and cash(tab) == "25,000 RWF"
  end_the_week(tab)
  expect tab.is_visible("Your best at this week is 20,300 RWF.")

  tab.click("Start week 2")
  expect tab.is_visible("Week 2 at a depot outside Kigali")
  end_the_week(tab)
  expect tab.count(css("#best")) == 0
}

test "the last week that can be numbered has its earnings, and no week after it" {
  tab = open_tab("/")
  load(tab, game_at(:week_end, first_week: Int.max_value()))
  expect tab.texts(css("#earnings, .earnings button"))
    == ["0 RWF earned", "Try this week again", "Start this season over"]
}

test "a season is cut short at the last week that can be numbered" {
  tab = open_tab("/")
  load(tab, game_at(:week_end, first_week: Int.max_value() - 1))
  tab.click("Start week {Int.max_value()}")
  end_the_week(tab)
  expect tab.count(css("#season tbody tr")) == 3 and tab.count(css(".earnings .primary")) == 0
}

test "the table of orders has room for its money on a tablet" {
  set_time_limit(2m)
  tab = open_tab("/")
  tab.resize(1024, 768)
  load(tab, game_at(:week_end))
  expect not tab.overflows_horizontally(css(".outcomes"))
}

// Taps the middle of a button, and the same point of the window 0.7 s later.
fn tap_twice(tab: BrowserTab, button: Str) {
  box = tab.bounding_box(button)
  tab.tap(button)
  wait(700ms)
  (x, y) = on_page(tab, box.x + box.width / 2.0, box.y + box.height / 2.0)
  tab.finger_down(css("html"), x, y)
  tab.finger_up()
  wait(1s)
}

test "a second tap on Close anyway doesn't wipe the week, and trying it again asks first" {
  set_time_limit(2m)
  tab = open_on_a_phone()
  load(tab, game_at(:sunday))
  tab.tap("End the week")
  wait(1s)
  tap_twice(tab, "Close anyway")
  expect saved_diary(tab).moves == List.filled(7, Move.close_up)
  expect tab.is_visible("Try week 1 again?")
  expect tab.has_text(css("dialog"), "Its moves, results and time-lapse will be wiped.")

  tab.click("Cancel")
  expect tab.is_visible(css("#earnings"))
  tab.reload()
  expect tab.is_visible(css("#earnings"))
  tab.click("Try this week again")
  tab.click("Try again")
  expect tab.is_visible("Week 1 at a depot outside Kigali")
  expect today(tab) == "Mon" and cash(tab) == "25,000 RWF"
}

test "a second tap on End the week doesn't wipe the season, and a new one asks first" {
  set_time_limit(3m)
  tab = open_on_a_phone()
  for next in 2..=4 {
    load(tab, game_at(:week_end, week: next - 1))
    tab.click("Start week {next}")
    expect tab.count(css("dialog")) == 0 and saved_diary(tab).number == next
  }

  load(tab, game_at(:sunday, week: 4))
  tap_twice(tab, "End the week")
  saved = saved_diary(tab)
  expect saved.earlier + [saved.moves] == List.filled(4, List.filled(7, Move.close_up))
  expect tab.is_visible("Start a new season?")
  expect tab.has_text(css("dialog"), "This season's weeks, results and time-lapse will be wiped")

  tab.click("Cancel")
  expect tab.is_visible("The season is over") and tab.is_visible("Hour of the week")
  expect saved_diary(tab) == saved
  tab.click("Start a new season")
  tab.click("New season")
  expect tab.is_visible("Week 5 at a depot outside Kigali") and cash(tab) == "25,000 RWF"
}

test "agreeing to try week 1 again leaves alone the week 2 that another tab has begun" {
  (first, second) = (open_tab("/"), open_tab("/"))
  end_the_week(first)
  first.click("Try this week again")
  expect first.is_visible("Try week 1 again?")
  second.click("Start week 2")
  second.click("Top left shutter")
  saved = saved_diary(second)
  first.click("Try again")
  expect saved_diary(first) == saved and first.is_visible("Week 2 at a depot outside Kigali")
  expect was_told(first, "The game has moved on in another tab")
}
