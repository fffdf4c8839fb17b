// The week that's being played, and the moves that a player can make in it.
import json { Json }
import ./depot { Depot, Refusal, cash_overflows, hours_a_day, last_hour }
import ./diary_laws { replayed }
import ./laws
import ./market { Plan, weeks_a_season }
import ./news { News }
import ./planner
import ./room { Shutter, Spot }

pub type Move =
  | buy(bunch: Int, spot: Spot)
  | move(bunch: Int, spot: Spot)
  | sell(bunch: Int, order: Int)
  | set_aside(bunch: Int, order: Int)
  | release(bunch: Int)
  | toggle_cover(Spot)
  | toggle_shutter(Shutter)
  | close_up

pub Move is Json

pub type WeekNumber = Int where 1 <= it

pub type Week {
  pub readonly depot: Depot,
  // It's over once the depot has closed on Sunday.
  pub readonly is_over: Bool = false,
  // What last night changed.
  pub readonly news: News = News {},
}
  // Moves are made at opening time.
  claim @depot.hour % hours_a_day == 0 and @depot.hour <= last_hour
  claim if @is_over { @depot.hour == last_hour }
  claim every method { laws.may_follow(old @depot, @depot) }

// A season's first Monday. The season is cut short if its weeks can't all be numbered.
pub fn opening(number: WeekNumber) -> Week {
  claim laws.is_opening(result.depot, planner.plan_week(number)) and not result.is_over
  claim result.depot.weeks_left == min(3, Int.max_value() - number)

  weeks_left = min(weeks_a_season - 1, Int.max_value() - number)
  Week { depot: Depot(planner.plan_week(number), weeks_left: weeks_left) }
}

pub fn Week.play(edit self, move: Move) {
  claim succeeds == diary_laws.is_allowed(old self, move)
  claim if fails { identical(self, old self) } else { diary_laws.has_played(old self, self, move) }
  claim never panics except [cash_overflows]

  if @is_over { fail Refusal.week_over }
  match move {
    :buy(bunch, spot) => @depot.buy(bunch, spot)
    :move(bunch, spot) => @depot.move(bunch, spot)
    :sell(bunch, order) => @depot.sell(bunch, order)
    :set_aside(bunch, order) => @depot.set_aside(bunch, order)
    :release(bunch) => @depot.release(bunch)
    :toggle_cover(spot) => @depot.toggle_cover(spot)
    :toggle_shutter(shutter) => @depot.toggle_shutter(shutter)
    :close_up => if @depot.hour == last_hour { @is_over = true } else { @pass_night() }
  }
}

fn Week.pass_night(edit self) {
  require @depot.hour < last_hour

  evening = copy @depot.bunches
  @depot.pass_day()
  @news = news.between(evening, @depot.bunches)
}

// Only a diary that was edited by hand has a move that's refused, and that move is passed over.
pub fn Week.after_all(self, moves: [Move]) -> Week {
  claim replayed(self, moves) == result

  var week = copy self
  for done, move in moves {
    invariant replayed(self, moves[..done]) == week

    week.play(move) catch _ { continue }
  }

  week
}

// Passes Sunday night.
pub fn Week.next(self, plan: Plan) -> Week {
  require @is_over and @depot.weeks_left > 0
  claim laws.is_next_monday(@depot, result.depot, plan) and not result.is_over
  claim laws.keeps_the_shelves(@depot, result.depot)

  shelved = @depot.bunches.filter(bunch => bunch.fate is :shelved(_))
  monday = @depot.next_week(plan)
  Week { depot: monday, news: news.between(shelved, monday.bunches) }
}
