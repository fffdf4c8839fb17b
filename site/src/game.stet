// The game that's in sight, which is all worked out from the saved one, and the way to play it.
import ./hand
import ./night
import ./rules/accounts
import ./rules/film
import ./rules/market { Plan, preview_day }
import ./rules/outlook
import ./rules/season { Season }
import ./rules/week { Move }
import ./saving

pub live week_number = saving.diary.number

// A move leaves these two as they were, and so doesn't play the earlier weeks again.
live first_week = saving.diary.first_week()
live earlier = saving.diary.earlier

pub live season = Season(@first_week, @earlier)
pub live week = saving.diary.replay(@season)
pub live depot = night.evening else @week.depot
pub live figures = accounts.of(@depot, is_over: @week.is_over)
pub live stars = accounts.stars(@depot.orders, @figures.earnings())
pub live tonight = outlook.tonight(@depot)
pub live time_lapse = film.of_week(saving.diary, @season)
pub live can_undo = saving.diary.can_undo()

pub live is_season_over = @week.is_over and @depot.weeks_left == 0
pub live season_scores = @season.scores_through(@week)
pub live season_earnings = @season_scores.sum(score => score.earnings)

live is_next_week_known = @depot.weeks_left > 0 and @depot.day() >= preview_day

pub live next_week: Plan? = if @is_next_week_known { @season.plan_next_week() } else { none }

pub live mornings = match @next_week {
  some(plan) => outlook.mornings_into(@depot, plan)
  none => outlook.mornings(@depot)
}

// Returns false if the move wasn't made.
pub fn play(move: Move) -> ignorable Bool {
  so_far = @season
  not night.is_showing and saving.save(saving.diary, it => it.record(move, so_far))
}

pub fn undo() {
  hand.let_go()
  saving.save(saving.diary, it => it.undo())
}

pub fn start_next_week() {
  if not @week.is_over { panic("the week isn't over") }
  saving.save(saving.diary, it => it.start_next_week())
}
