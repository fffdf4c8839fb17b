import random { Rng }
import ./depot { Depot }
import ./outlook

// Many of these are refused, but enough aren't to make a busy morning.
fn some_move(depot: Depot, edit rng: Rng) -> Move {
  (id, spot) = (rng.below(depot.bunches.size), rng.below(18))
  match rng.below(8) {
    0 => :toggle_cover(spot)
    1 => :move(id, spot)
    2 | 3 => :buy(id, spot)
    else => :sell(depot.id_at(spot) else id, rng.below(depot.orders.size))
  }
}

fn some_arrangement(depot: Depot, edit rng: Rng) -> Move {
  id = depot.id_at(rng.below(18)) else 0
  if rng.below(4) == 0 { :release(id) } else { :set_aside(id, rng.below(depot.orders.size)) }
}

test "through any season, the money adds up, Monday is as forecast, and closed weeks keep their scores" (
  seed: u32,
) {
  set_time_limit(2m)
  var rng = random.new(seed), earlier = List<List<Move>>(), scores = List<Score>()
  var forecast: Depot? = none
  for weeks_before in 0..4 {
    season = Season(Int(seed) + 1, earlier)
    expect season.scores == scores
    if forecast is some(monday) { expect season.monday.depot == monday }

    var week = copy season.monday, moves = List<Move>()
    while not week.is_over {
      today = List.filled_by(60, _ => some_move(week.depot, edit rng))
        + List.filled_by(20, _ => some_arrangement(week.depot, edit rng))
        + [Move.close_up]
      week = week.after_all(today)
      moves.append(today)
      expect week.depot.cash + accounts.of(week.depot, is_over: week.is_over).stock
        == 25_000 + season.scores_through(week).sum(score => score.earnings)
    }

    earlier.push(moves)
    scores.push(score_of(week))
    expect week.depot.weeks_left == 3 - weeks_before
    if weeks_before < 3 {
      forecast = outlook.mornings_into(week.depot, season.plan_next_week())[1]
    }
  }
}

// Plays a season of random moves, and boils down each morning's cash, gas, fruit and counts.
fn fingerprint(seed: Int) -> u32 {
  var rng = random.new(seed), earlier = List<List<Move>>(), print: u32 = 0
  for _ in 0..4 {
    var week = Season(seed, earlier).monday, moves = List<Move>()
    while not week.is_over {
      today = List.filled_by(60, _ => some_move(week.depot, edit rng)) + [Move.close_up]
      week = week.after_all(today)
      moves.append(today)
      depot = week.depot
      figures = [
        Int(depot.cash),
        depot.air.sum(),
        score_of(week).earnings,
        week.news.new_stages.size,
      ]
        + depot.bunches.flat_map(bunch => [Int(bunch.ripeness), bunch.spot() else -1])
        + depot.orders.flat_map(order => outlook.fitting(depot, order.shop))
      for figure in figures { print = print *% 31 +% u32.wrap(figure) }
    }

    earlier.push(moves)
  }

  print
}

// These come from the last version in which nothing could be set aside.
test "a season with nothing set aside plays as it always has" {
  expect [1, 2, 3, 40, 500].map(fingerprint)
    == [3470086567, 2573792077, 2024925262, 65541824, 942708295]
}
