// The games that the page tests begin from, as in `load(tab, game_at(:friday, week: 4))`.
import json
import test_tabs { BrowserTab }
import ./rules/diary { Diary }
import ./rules/season { Season }
import ./rules/week { Move, WeekNumber }

// Some of week 1's orders, by their positions in its plan. The first four are due from Monday to
// Thursday.
pub const kitchen = 0
pub const market = 1
pub const kiosk = 2
pub const juice_bar = 3
pub const brewer = 4
pub const fridays_bus = 7
pub const lodge = 10

// The ids of the free bunches that a season's first week opens with, at spots 7, 8, 4 and 17.
pub const yellow_bunch = 0
pub const middle_green = 1
pub const turning_bunch = 2
pub const bottom_green = 3

// On week 1's Monday, Gasana brings bunches 4 and 5, Ineza 6 to 8, and Mugisha 9 to 11.
pub const gasanas_first = 4
pub const mugishas_first = 9

// A morning, or the results that follow Sunday.
pub type Time = monday | tuesday | wednesday | thursday | friday | saturday | sunday | week_end

// The season opens with `first_week`, where the moves in `after` are made. From then on the depot
// only closes up, until it's `time` in `week`, which is the first week if it's left out.
pub fn game_at(
  time: Time,
  week: WeekNumber? = none,
  first_week: WeekNumber = 1,
  after: List<Move> = [],
) -> Diary {
  var game = Diary(first_week)
  season = Season(first_week, [])
  for move in after { game.record(move, season) }
  for _ in first_week..(week else first_week) {
    close_up_until(edit game, :week_end)
    game.start_next_week()
  }

  close_up_until(edit game, time)
  game
}

fn close_up_until(edit game: Diary, time: Time) {
  season = Season(game.first_week(), game.earlier)
  for _ in game.moves.count(move => move == :close_up)..Int(time) { game.record(:close_up, season) }
}

// The page hears of it as it would of another tab's save.
pub fn load(tab: BrowserTab, game: Diary) { tab.store(:local, "diary", json.encode(game)) }
