import random { Rng }
import ./depot { Depot }
import ./outlook

// Many of these are refused, but enough aren't to make a busy morning.
fn some_move(depot: Depot, edit rng: Rng) -> Move {
  (id, spot) = (rng.below(depot.bunches.size), rng.below(18))
  match rng.below(8) {
    0 => :toggle_cover(spot)
    1 => :move(id, spot)
    2 | 3 => :buy(id, spot)
    else => :sell(depot.id_at(spot) else id, rng.below(depot.orders.size))
  }
}

test "through any season, the money adds up, Monday is as forecast, and closed weeks keep their scores" (
  seed: u32,
) {
  set_time_limit(2m)
  var rng = random.new(seed), earlier = List<List<Move>>(), scores = List<Score>()
  var forecast: Depot? = none
  for weeks_before in 0..4 {
    season = Season(Int(seed) + 1, earlier)
    expect season.scores == scores
    if forecast is some(monday) { expect season.monday.depot == monday }

    var week = copy season.monday, moves = List<Move>()
    while not week.is_over {
      today = List.filled_by(60, _ => some_move(week.depot, edit rng)) + [Move.close_up]
      week = week.after_all(today)
      moves.append(today)
      expect week.depot.cash + accounts.of(week.depot, is_over: week.is_over).stock
        == 25_000 + season.scores_through(week).sum(score => score.earnings)
    }

    earlier.push(moves)
    scores.push(score_of(week))
    expect week.depot.weeks_left == 3 - weeks_before
    if weeks_before < 3 {
      forecast = outlook.mornings_into(week.depot, season.plan_next_week())[1]
    }
  }
}
