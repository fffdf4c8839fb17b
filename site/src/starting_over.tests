// Each way of throwing a week or a season away, from whichever screen offers it.
import test_tabs { BrowserTab, css, open_tab, wait }
import ./rules/week { Move }
import ./setup { game_at, gasanas_first, load, mugishas_first }
import ./steps {
  buy, cash, end_the_week, money, open_on_a_phone, pass_night, saved_diary, sell_to_kitchen, today,
  trade_a_little,
}

with test_tabs

test "starting a week over asks first" {
  tab = open_tab("/")
  buy(tab, gasanas_first, 0)
  pass_night(tab)
  tab.click("How to play")
  tab.click("Start this week over")
  tab.click("Cancel")
  expect today(tab) == "Tue"

  tab.click("How to play")
  tab.click("Start this week over")
  tab.click("Start over")
  expect today(tab) == "Mon" and cash(tab) == "25,000 RWF"
}

test "starting the season over asks first, and opens its first Monday" {
  tab = open_tab("/")
  first_monday = tab.screen()
  buy(tab, mugishas_first, 12)
  end_the_week(tab)
  tab.click("Start week 2")
  tab.click("Start this season over")
  tab.click("Cancel")
  expect money(tab) == "cash 21,800, stock 0, earned −3,200"

  tab.click("Start this season over")
  tab.click("Start over")
  expect tab.screen() == first_monday
}

test "a later season starts over from its own first week, even once a week has ended" {
  tab = open_tab("/")
  load(tab, game_at(:week_end, first_week: 7))
  tab.click("Start week 8")
  end_the_week(tab)
  tab.click("Start this season over")
  tab.click("Start over")
  expect tab.is_visible("Week 7 at a depot outside Kigali") and today(tab) == "Mon"
  expect tab.count(css(".shelved")) == 4
}

fn expect_to_be_asked(tab: BrowserTab, button: Str, question: Str, detail: Str) {
  saved = tab.stored(:local, "diary")
  tab.click(button)
  expect tab.is_visible(question) and tab.is_visible(detail)
  tab.press("escape")
  expect tab.count(css("dialog")) == 0 and tab.stored(:local, "diary") == saved
}

test "each question says what will happen, and Escape declines it" {
  tab = open_tab("/")
  load(tab, game_at(:tuesday, week: 2))
  expect_to_be_asked(
    tab,
    "Start this week over",
    "Start week 2 over?",
    "The same cyclists and orders will come again, from Monday.",
  )
  expect_to_be_asked(
    tab,
    "Start this season over",
    "Start this season over?",
    "All of its weeks will be wiped, and week 1 will open again with 25,000 RWF.",
  )

  load(tab, game_at(:week_end, week: 4))
  expect_to_be_asked(
    tab,
    "Try this week again",
    "Try week 4 again?",
    "Its moves, results and time-lapse will be wiped. Your best scores stay.",
  )
  expect_to_be_asked(
    tab,
    "Start a new season",
    "Start a new season?",
    "This season's weeks, results and time-lapse will be wiped, and week 5 will open with"
      + " 25,000 RWF. Your best scores stay.",
  )
}

test "nothing is started over in the night" {
  tab = open_tab("/")
  tab.click("Close up")
  tab.click("Close anyway")
  expect tab.is_disabled("Start this week over") and tab.is_disabled("Start this season over")
}

test "a week can be tried again, and its best is remembered" {
  set_time_limit(3m)
  tab = open_tab("/")
  trade_a_little(tab)
  end_the_week(tab)
  expect tab.count(css("#best")) == 0
  tab.click("Try this week again")
  tab.click("Try again")
  expect today(tab) == "Mon" and cash(tab) == "25,000 RWF"
  end_the_week(tab)
  expect tab.is_visible("Your best at this week is 20,300 RWF.")

  tab.click("Start week 2")
  expect tab.is_visible("Week 2 at a depot outside Kigali")
  end_the_week(tab)
  expect tab.count(css("#best")) == 0
}

test "a week's best outlasts starting the season over" {
  set_time_limit(2m)
  tab = open_tab("/")
  tab.click(sell_to_kitchen)
  end_the_week(tab)
  tab.click("Start this season over")
  tab.click("Start over")
  end_the_week(tab)
  expect tab.texts(css(".earnings h2, #earnings, #best"))
    == ["A hard week on the hill", "0 RWF earned", "Your best at this week is 5,500 RWF."]
}

// Where a point of the window is, from the page's own corner.
fn on_page(tab: BrowserTab, x: F64, y: F64) -> (F64, F64) {
  page = tab.bounding_box(css("html"))
  (x - page.x, y - page.y)
}

// Taps the middle of a button, and the same point of the window 0.7 s later.
fn tap_twice(tab: BrowserTab, button: Str) {
  box = tab.bounding_box(button)
  tab.tap(button)
  wait(700ms)
  (x, y) = on_page(tab, box.x + box.width / 2.0, box.y + box.height / 2.0)
  tab.finger_down(css("html"), x, y)
  tab.finger_up()
  wait(1s)
}

test "a second tap on Close anyway doesn't wipe the week, and trying it again asks first" {
  set_time_limit(2m)
  tab = open_on_a_phone()
  load(tab, game_at(:sunday))
  tab.tap("End the week")
  wait(1s)
  tap_twice(tab, "Close anyway")
  expect saved_diary(tab).moves == List.filled(7, Move.close_up)
  expect tab.is_visible("Try week 1 again?")
  expect tab.has_text(css("dialog"), "Its moves, results and time-lapse will be wiped.")

  tab.click("Cancel")
  expect tab.is_visible(css("#earnings"))
  tab.reload()
  expect tab.is_visible(css("#earnings"))
  tab.click("Try this week again")
  tab.click("Try again")
  expect tab.is_visible("Week 1 at a depot outside Kigali")
  expect today(tab) == "Mon" and cash(tab) == "25,000 RWF"
}

test "a second tap on End the week doesn't wipe the season, and a new one asks first" {
  set_time_limit(3m)
  tab = open_on_a_phone()
  for next in 2..=4 {
    load(tab, game_at(:week_end, week: next - 1))
    tab.click("Start week {next}")
    expect tab.count(css("dialog")) == 0 and saved_diary(tab).number == next
  }

  load(tab, game_at(:sunday, week: 4))
  tap_twice(tab, "End the week")
  saved = saved_diary(tab)
  expect saved.earlier + [saved.moves] == List.filled(4, List.filled(7, Move.close_up))
  expect tab.is_visible("Start a new season?")
  expect tab.has_text(css("dialog"), "This season's weeks, results and time-lapse will be wiped")

  tab.click("Cancel")
  expect tab.is_visible("The season is over") and tab.is_visible("Hour of the week")
  expect saved_diary(tab) == saved
  tab.click("Start a new season")
  tab.click("New season")
  expect tab.is_visible("Week 5 at a depot outside Kigali") and cash(tab) == "25,000 RWF"
}
