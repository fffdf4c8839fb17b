// A game is saved as its week's number and the player's moves this season. The depot is always
// rebuilt from those by its own methods, so nothing that's been saved can break its rules.
import json { Json }
import ./depot { Depot, Refusal, cash_overflows, hours_a_day, last_hour }
import ./diary_laws { rebuilt, replayed }
import ./laws
import ./market { OtherWeeks, Plan, day_count, weeks_a_season }
import ./news { News }
import ./planner
import ./room { Shutter, Spot }
import ./season { Season }

pub type Move =
  | buy(bunch: Int, spot: Spot)
  | move(bunch: Int, spot: Spot)
  | sell(bunch: Int, order: Int)
  | set_aside(bunch: Int, order: Int)
  | release(bunch: Int)
  | toggle_cover(Spot)
  | toggle_shutter(Shutter)
  | close_up

pub Move is Json

pub type WeekNumber = Int where 1 <= it

// `moves` are those of week `number`, and `earlier` has those of each week before it in its season.
pub type Diary {
  pub readonly number: WeekNumber = 1,
  pub readonly moves: List<Move> = [],
  pub readonly earlier: List<List<Move>> = [],
}
  claim @earlier.size < weeks_a_season and @earlier.size < @number
  claim every moves in @earlier { is_a_whole_week(moves) }
  // Once the next week has begun, nothing changes a week's moves.
  claim every method { diary_laws.keeps_earlier_weeks(old self, self) }
  // Whatever else is done to a diary, the game that's rebuilt from it has the same past.
  claim every method except [start_next_week, start_week_over] {
    @number == old @number
      and if rebuilt(old self) is some(before) {
        rebuilt(self) is some(after) and diary_laws.keeps_the_past(before.depot, after.depot)
      }
  }
  // Once the depot has closed, nothing is added to that day or taken from it, even on Sunday.
  claim every method except [start_next_week, start_week_over] {
    every closing, move in old @moves {
      if move == :close_up {
        closing < @moves.size and @moves[..closing + 1] == (old @moves)[..closing + 1]
      }
    }
  }

pub Diary is Json

// A reload finds the diary that was saved, and so the same game.
pub proof fn reads_back(diary: Diary) { claim json.try_decode<Diary>(json.encode(diary)) == diary }

pub type Week {
  pub readonly depot: Depot,
  // It's over once the depot has closed on Sunday.
  pub readonly is_over: Bool = false,
  // What last night changed.
  pub readonly news: News = News {},
}
  // Moves are made at opening time.
  claim @depot.hour % hours_a_day == 0 and @depot.hour <= last_hour
  claim if @is_over { @depot.hour == last_hour }
  claim every method { laws.may_follow(old @depot, @depot) }

pub fn Week.play(edit self, move: Move) {
  claim succeeds == diary_laws.is_allowed(old self, move)
  claim if fails { identical(self, old self) } else { diary_laws.has_played(old self, self, move) }
  claim never panics except [cash_overflows]

  if @is_over { fail Refusal.week_over }
  match move {
    :buy(bunch, spot) => @depot.buy(bunch, spot)
    :move(bunch, spot) => @depot.move(bunch, spot)
    :sell(bunch, order) => @depot.sell(bunch, order)
    :set_aside(bunch, order) => @depot.set_aside(bunch, order)
    :release(bunch) => @depot.release(bunch)
    :toggle_cover(spot) => @depot.toggle_cover(spot)
    :toggle_shutter(shutter) => @depot.toggle_shutter(shutter)
    :close_up => if @depot.hour == last_hour { @is_over = true } else { @pass_night() }
  }
}

fn Week.pass_night(edit self) {
  require @depot.hour < last_hour

  evening = copy @depot.bunches
  @depot.pass_day()
  @news = news.between(evening, @depot.bunches)
}

// Passes Sunday night.
pub fn Week.next(self, plan: Plan) -> Week {
  require @is_over and @depot.weeks_left > 0
  claim laws.is_next_monday(@depot, result.depot, plan) and not result.is_over
  claim laws.keeps_the_shelves(@depot, result.depot)

  shelved = @depot.bunches.filter(bunch => bunch.fate is :shelved(_))
  monday = @depot.next_week(plan)
  Week { depot: monday, news: news.between(shelved, monday.bunches) }
}

// Begins a season.
pub fn Diary.new(number: WeekNumber) -> Diary {
  claim result.number == number and result.moves.is_empty() and result.earlier.is_empty()

  Diary { number }
}

pub fn Diary.first_week(self) -> WeekNumber { @number - @earlier.size }

// A season's first Monday. The season is cut short if its weeks can't all be numbered.
pub fn opening(number: WeekNumber) -> Week {
  claim laws.is_opening(result.depot, planner.plan_week(number)) and not result.is_over
  claim result.depot.weeks_left == min(3, Int.max_value() - number)

  weeks_left = min(weeks_a_season - 1, Int.max_value() - number)
  Week { depot: Depot(planner.plan_week(number), weeks_left: weeks_left) }
}

// Only the laws call this, `Week.followed_by` and `Week.after`. Each result is optional because a
// proof reads it as none if the call doesn't return.
pub fn opened(number: WeekNumber) -> Week? { opening(number) }

pub fn Week.followed_by(self, first: WeekNumber, weeks_before: OtherWeeks) -> Week? {
  claim result is some(monday) and laws.keeps_the_shelves(@depot, monday.depot)

  @next(planner.plan_week(first + weeks_before, weeks_before: weeks_before))
}

// The week after a move, which is passed over if it's refused.
pub fn Week.after(self, move: Move) -> Week? {
  claim result is some(week)
    and if diary_laws.is_allowed(self, move) {
      diary_laws.has_played(self, week, move)
    } else {
      week == self
    }

  claim result is some(week) and laws.may_follow(@depot, week.depot)

  var week = copy self
  week.play(move) catch _ { return week }
  week
}

// Only a diary that was edited by hand has a move that's refused, and that move is passed over.
pub fn Week.after_all(self, moves: [Move]) -> Week {
  claim replayed(self, moves) == result

  var week = copy self
  for done, move in moves {
    invariant replayed(self, moves[..done]) == week

    week.play(move) catch _ { continue }
  }

  week
}

pub fn Diary.replay(self, season: Season) -> Week {
  require season.leads_up_to(self)
  claim rebuilt(self) == result

  season.monday.after_all(@moves)
}

// Writes a move down, unless the depot refuses it.
pub fn Diary.record(edit self, move: Move, season: Season) {
  require season.leads_up_to(self)
  claim rebuilt(old self) is some(before)
    and succeeds == diary_laws.is_allowed(before, move)
    and if succeeds {
      rebuilt(self) is some(after) and diary_laws.has_played(before, after, move)
    }

  claim if fails { identical(self, old self) } else { @moves == old @moves + [move] }

  var week = @replay(season)
  week.play(move)
  @moves.push(move)
}

pub fn Diary.can_undo(self) -> Bool { @moves.last() is some(move) and move != :close_up }

// Takes back the morning's latest move.
pub fn Diary.undo(edit self) {
  // A night is never taken back, since that would make the fruit greener.
  claim @moves.count(move => move == :close_up) == (old @moves).count(move => move == :close_up)

  // Nor is a collection. A bunch that was sold by the time that a morning opened stays sold.
  claim every closing, move in old @moves {
    if move == :close_up and rebuilt(self) is some(now) {
      diary_laws.rebuilt_up_to(old self, closing + 1) is some(morning)
        and laws.may_follow(morning.depot, now.depot)
    }
  }

  // Otherwise, the diary is just as it was before its last move.
  claim if (old @moves).last() is some(move) and move != :close_up {
    @moves + [move] == old @moves
  } else {
    @moves == old @moves
  }

  if @can_undo() { _ = @moves.pop() }
  prove every end in 0..=@moves.size {
    if rebuilt(self) is some(now) {
      diary_laws.rebuilt_up_to(self, end) is some(then) and laws.may_follow(then.depot, now.depot)
    }
  } by {
    if diary_laws.monday_after(@first_week(), @earlier) is some(monday) {
      diary_laws.later_moves_follow(monday, @moves, end)
    }
  }
}

// Closing up is never refused until the week is over.
fn is_a_whole_week(moves: [Move]) -> Bool { moves.count(move => move == :close_up) >= day_count }

pub fn Diary.start_next_week(edit self) {
  require is_a_whole_week(@moves) and @earlier.size + 1 < weeks_a_season
  claim @number == old @number + 1 and @earlier == old @earlier + [old @moves] and @moves.is_empty()

  @earlier.push(replace(edit @moves, []))
  @number += 1
}

pub fn Diary.start_week_over(edit self) {
  claim @number == old @number and @earlier == old @earlier and @moves.is_empty()

  @moves.clear()
}

// The depot at each hour up to its latest closing. A morning is shown as the player left it.
pub fn Diary.film(self, season: Season) -> List<Depot> {
  require season.leads_up_to(self)
  claim every hour, frame in result { frame.hour == hour }
  claim every hour in 1..result.size { laws.may_follow(result[hour - 1], result[hour]) }
  claim if rebuilt(self) is some(week) and week.is_over { result.last() == week.depot }

  var week = copy season.monday, frames = List<Depot>()
  for done, move in @moves {
    invariant replayed(season.monday, @moves[..done]) == week
    invariant frames.size == week.depot.hour + if week.is_over { 1 } else { 0 }
    invariant every hour, frame in frames { frame.hour == hour }
    invariant every hour in 1..frames.size { laws.may_follow(frames[hour - 1], frames[hour]) }
    invariant if frames.last() is some(frame) {
      laws.may_follow(frame, week.depot) and if week.is_over { frame == week.depot }
    }

    if move == :close_up and not week.is_over { frames.append(night_of(week.depot)) }
    spec evening = week.depot
    week.play(move) catch _ { continue }
    prove if move == :close_up and not week.is_over {
      laws.hours_later(evening, hours_a_day - 1) == frames.last()
        and frames.last() is some(frame)
        and frame.an_hour_later() == week.depot
    }
  }

  frames
}

// The depot at each hour from now until just before the next morning.
pub fn night_of(depot: Depot) -> List<Depot> {
  require depot.hour <= last_hour
  claim result.size == min(hours_a_day, last_hour - depot.hour + 1)
  claim every hours, frame in result { laws.hours_later(depot, hours) == frame }

  var frames: List<Depot> = [depot], later = copy depot
  while frames.size < hours_a_day and later.hour < last_hour {
    // Without this, the proof takes a long search.
    invariant frames.size > 0 and laws.hours_later(depot, frames.size - 1) == later

    later.pass_hour()
    frames.push(later)
  }

  frames
}
