// A season up to this week's Monday. Nothing in it changes during the week, so it's worked out
// once, and a move replays only its own week.
import ./accounts
import ./depot { opening_cash }
import ./diary { Diary }
import ./diary_laws { monday_after, replayed }
import ./market { Plan, weeks_a_season }
import ./planner
import ./week { Move, Week, WeekNumber }

// What a week has won.
pub data Score { earnings: Int, stars: Size }

pub fn score_of(week: Week) -> Score {
  earnings = accounts.of(week.depot, is_over: week.is_over).earnings()
  Score { earnings, stars: accounts.stars(week.depot.orders, earnings) }
}

// Only `final_score` calls this. A proof reads its result as none if the call doesn't return.
fn known_score(week: Week) -> Score? { score_of(week) }

spec fn final_score(first_week: WeekNumber, before: [List<Move>], moves: [Move]) -> Score? {
  known_score(try replayed(try monday_after(first_week, before), moves))
}

pub type Season {
  pub readonly first_week: WeekNumber,
  // The moves and the score of each week before this one.
  pub readonly earlier: List<List<Move>>,
  pub readonly scores: List<Score>,
  pub readonly monday: Week,
}
  claim monday_after(@first_week, @earlier) == @monday
  claim @monday.depot.hour == 0 and @scores.size == @earlier.size
  // A week's score depends only on its own moves and those before it.
  claim every week, score in @scores {
    final_score(@first_week, @earlier[..week], @earlier[week]) == score
  }
  claim @monday.depot.opening_worth == opening_cash + @scores.sum(score => score.earnings)

pub fn Season.new(first_week: WeekNumber, earlier: [List<Move>]) -> Season {
  require earlier.size < weeks_a_season
  claim result.first_week == first_week and result.earlier == earlier

  var season = Season { first_week, earlier: [], scores: [], monday: week.opening(first_week) }
  for moves in earlier { season.pass_week(moves) }
  season
}

fn Season.pass_week(edit self, moves: List<Move>) {
  require @earlier.size + 1 < weeks_a_season

  sunday = @monday.after_all(moves)
  @monday = sunday.next(@plan_next_week())
  @earlier.push(moves)
  @scores.push(score_of(sunday))
}

pub fn Season.plan_next_week(self) -> Plan {
  require @earlier.size + 1 < weeks_a_season

  weeks_before = @earlier.size + 1
  planner.plan_week(@first_week + weeks_before, weeks_before: weeks_before)
}

pub fn Season.leads_up_to(self, diary: Diary) -> Bool {
  @first_week == diary.first_week() and @earlier == diary.earlier
}

// The score of each week so far, up to and including this one.
pub fn Season.scores_through(self, week: Week) -> List<Score> {
  require week.depot.opening_worth == @monday.depot.opening_worth
  claim result.size == @scores.size + 1 and result[..@scores.size] == @scores
  claim week.depot.cash + accounts.of(week.depot, is_over: week.is_over).stock
    == 25_000 + result.sum(score => score.earnings)

  @scores + [score_of(week)]
}
