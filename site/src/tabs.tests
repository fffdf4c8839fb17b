// Several tabs share one saved game, and a tab may be showing a game that's no longer that one.
import json
import test_tabs { BrowserTab, css, open_tab, wait }
import ./setup { Time, game_at, gasanas_first, juice_bar, load }
import ./steps {
  buy, cash, end_the_week, holds_no_bunch, lift, move, offer, pass_night, saved_diary,
  sell_to_kitchen, set_aside, spot, tag, today, toggle_covers, was_told,
}

with test_tabs

// Each way that a player has to change the saved game.
type Gesture =
  | buy
  | move
  | sell
  | set_aside
  | release
  | cover
  | shutter
  | undo
  | close_up
  | end_week
  | start_over
  | start_season_over
  | next_week
  | next_season
  | try_again

// Takes the tab to a game in which the gesture is allowed.
fn prepare(tab: BrowserTab, gesture: Gesture) {
  match gesture {
    :undo | :start_over | :start_season_over => move(tab, 7, 0)
    :release => set_aside(tab, 8, juice_bar)
    :end_week => load(tab, game_at(:sunday))
    :next_week | :try_again => load(tab, game_at(:week_end))
    :next_season => load(tab, game_at(:week_end, week: 4))
    else => load(tab, game_at(:monday))
  }
}

// It stops at the question, if the gesture has one.
fn begin(tab: BrowserTab, gesture: Gesture) {
  match gesture {
    :buy => buy(tab, gasanas_first, 0)
    :move => move(tab, 17, 0)
    :sell => tab.click(sell_to_kitchen)
    :set_aside => set_aside(tab, 8, juice_bar)
    :release => {
      lift(tab, spot(8))
      tab.click("Release from Kiyovu Juice Bar on Thursday")
    }
    :cover => toggle_covers(tab, [0])
    :shutter => tab.click("Top left shutter")
    :undo => tab.click("Undo")
    :close_up => tab.click("Close up")
    :end_week => tab.click("End the week")
    :start_over => tab.click("Start this week over")
    :start_season_over => tab.click("Start this season over")
    :next_season => tab.click("Start a new season")
    :next_week => tab.click("Start week 2")
    :try_again => tab.click("Try this week again")
  }
}

fn agree_if_asked(tab: BrowserTab, gesture: Gesture) {
  if tab.count(css("dialog")) > 0 { tab.click(yes_to(gesture)) }
}

table yes_to(gesture: Gesture) -> Str {
  :start_over or :start_season_over => "Start over"
  :try_again                        => "Try again"
  :next_season                      => "New season"
  else                              => "Close anyway"
}

// Games that another tab might have saved meanwhile, with their week and their day.
table Elsewhere | week: Int | day: Str {
  one_move_on   | 1         | "Mon"
  next_morning  | 1         | "Tue"
  later_week    | 5         | "Mon"
}

// The page never ends a save with a space, so even saving the same game again would change this.
fn Elsewhere.diary(self) -> Text {
  game = match self {
    :one_move_on => game_at(:monday, after: [:toggle_cover(5)])
    :next_morning => game_at(:tuesday, after: [:close_up, :toggle_cover(5)])
    :later_week => game_at(:monday, first_week: 5, after: [:toggle_cover(5)])
  }

  "{json.encode(game)} "
}

fn expect_left_alone(tab: BrowserTab, elsewhere: Elsewhere) {
  expect tab.stored(:local, "diary") == elsewhere.diary()
  expect was_told(tab, "The game has moved on in another tab")
  expect tab.is_visible("Week {elsewhere.week} at a depot outside Kigali")
  expect today(tab) == elsewhere.day and tab.name_of(spot(5)).contains("Covered")
  expect holds_no_bunch(tab)
  wait(3s)
  expect tab.stored(:local, "diary") == elsewhere.diary() and tab.stored(:local, "scores") is none
}

test "each gesture changes the saved game, if that's the one in sight" {
  set_time_limit(2m)
  gesture = each(Gesture.all)
  tab = open_tab("/")
  prepare(tab, gesture)
  before = tab.stored(:local, "diary")
  begin(tab, gesture)
  agree_if_asked(tab, gesture)
  expect tab.stored(:local, "diary") != before and tab.count(css(".toast")) == 0
}

test "a tab that slept through another's saves catches up, and changes nothing" {
  set_time_limit(3m)
  (gesture, elsewhere) = (each(Gesture.all), each(Elsewhere.all))
  tab = open_tab("/")
  prepare(tab, gesture)
  tab.store(:local, "diary", elsewhere.diary(), is_heard: false)
  begin(tab, gesture)
  agree_if_asked(tab, gesture)
  expect_left_alone(tab, elsewhere)
}

test "an answer counts only for the game that the question was about" {
  set_time_limit(2m)
  gesture = each(
    Gesture.close_up, Gesture.end_week, Gesture.start_over, Gesture.start_season_over,
    Gesture.try_again, Gesture.next_season,
  )
  elsewhere = each(Elsewhere.all)
  tab = open_tab("/")
  prepare(tab, gesture)
  begin(tab, gesture)
  tab.store(:local, "diary", elsewhere.diary())
  agree_if_asked(tab, gesture)
  expect_left_alone(tab, elsewhere)
}

// What a tab may be in the middle of.
type Activity = night | holding_a_bunch | holding_the_covers | pressing | dragging

test "whatever a tab was in the middle of, it shows another's save as a reload would" {
  set_time_limit(3m)
  (activity, elsewhere) = (each(Activity.all), each(Elsewhere.all))
  tab = open_tab("/")
  match activity {
    :night => {
      begin(tab, :close_up)
      agree_if_asked(tab, :close_up)
    }
    :holding_a_bunch => lift(tab, offer(gasanas_first))
    :holding_the_covers => tab.press("c")
    :pressing | :dragging => {
      tab.point_at(spot(7), 40.0, 40.0)
      tab.pointer_down()
      if activity == :dragging { tab.point_at(spot(1), 40.0, 40.0) }
    }
  }

  tab.store(:local, "diary", elsewhere.diary())
  if activity is :pressing | :dragging {
    tab.point_at(spot(0), 40.0, 40.0)
    tab.pointer_up()
  }

  expect tab.stored(:local, "diary") == elsewhere.diary()
  shown = tab.screen()
  tab.reload()
  expect shown == tab.screen()
}

test "a tab that's looking ahead to next week catches up with a season that has none" {
  (is_in_the_night, time) = (each(false, true), each(Time.monday, Time.friday, Time.week_end))
  tab = open_tab("/")
  load(tab, game_at(:friday, week: 3))
  if is_in_the_night { tab.click("Close up") }
  load(tab, game_at(time, week: 4))
  shown = tab.screen()
  tab.reload()
  expect shown == tab.screen()
}

test "two tabs play one game, and a move in one empties the other's hand" {
  (first, second) = (open_tab("/"), open_tab("/"))
  second.click(spot(7))
  move(first, 7, 0)
  expect holds_no_bunch(second)
  move(second, 8, 1)
  expect first.texts(css(".tag b")) == ["Yellow", "Green", "Turning", "Green"]
}

test "a press doesn't lift a bunch from a week that has since been left" {
  set_time_limit(2m)
  tab = open_tab("/")
  load(tab, game_at(:friday))
  wait(2s)

  // Week 2 has no bunch with this number.
  tab.point_at(offer(43), 20.0, 20.0)
  tab.pointer_down()
  load(tab, game_at(:monday, first_week: 2))
  tab.point_at(spot(0), 40.0, 40.0)
  expect holds_no_bunch(tab)
  tab.pointer_up()
  expect tab.is_disabled("Undo")
}

test "a question left open in one tab doesn't close the day that another has begun" {
  (first, second) = (open_tab("/"), open_tab("/"))
  first.click("Close up")
  pass_night(second)
  first.click("Close anyway")
  wait(3s)
  expect today(first) == "Tue" and today(second) == "Tue"
}

test "Undo in one tab can't take back a sale once another has closed up" {
  (first, second) = (open_tab("/"), open_tab("/"))
  first.click(sell_to_kitchen)
  pass_night(second)
  first.press_in(spot(7), "ctrl+z")
  first.reload()
  expect today(first) == "Tue"
    and cash(first) == "30,500 RWF"
    and tag(first, 7).starts_with("Spotted")
}

test "a tab that's still in Saturday night shows the earnings that another ended the week with" {
  (first, second) = (open_tab("/"), open_tab("/"))
  load(first, game_at(:saturday))
  first.click("Close up")
  first.click("Close anyway")
  second.click("Sell to Kiyovu Juice Bar")
  second.click("End the week")
  expect first.texts(css("#earnings")) == ["5,500 RWF earned"]
}

test "agreeing to start week 1 over doesn't erase the week 2 that another tab has begun" {
  (first, second) = (open_tab("/"), open_tab("/"))
  first.click("How to play")
  first.click("Start this week over")
  end_the_week(second)
  second.click("Start week 2")
  pass_night(second)
  first.click("Start over")
  expect second.is_visible("Week 2 at a depot outside Kigali") and today(second) == "Tue"
}

test "agreeing to try week 1 again leaves alone the week 2 that another tab has begun" {
  (first, second) = (open_tab("/"), open_tab("/"))
  end_the_week(first)
  first.click("Try this week again")
  expect first.is_visible("Try week 1 again?")
  second.click("Start week 2")
  second.click("Top left shutter")
  saved = saved_diary(second)
  first.click("Try again")
  expect saved_diary(first) == saved and first.is_visible("Week 2 at a depot outside Kigali")
  expect was_told(first, "The game has moved on in another tab")
}
