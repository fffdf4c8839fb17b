// A game is saved as its week's number and the player's moves. The depot is always rebuilt from
// those by its own methods, so nothing that's been saved can break its rules.
import json { Json }
import ./depot { Depot, Refusal, cash_overflows, hours_a_day, last_hour }
import ./diary_laws { replayed }
import ./laws
import ./planner
import ./ripening { Stage }
import ./room { Shutter, Spot }

pub type Move =
  | buy(bunch: Int, spot: Spot)
  | move(bunch: Int, spot: Spot)
  | sell(bunch: Int, order: Int)
  | toggle_cover(Spot)
  | toggle_shutter(Shutter)
  | close_up

pub Move is Json

pub type WeekNumber = Int where 1 <= it

pub type Diary { pub readonly number: WeekNumber = 1, pub readonly moves: List<Move> = [] }
  // Whatever is done to a diary, the game that's rebuilt from it has the same past.
  claim every method {
    @number == old @number
      and if replayed(@number, old @moves) is some(before) {
        replayed(@number, @moves) is some(after)
          and diary_laws.keeps_the_past(before.depot, after.depot)
      }
  }
  // Once the depot has closed, nothing is added to that day or taken from it, even on Sunday.
  claim every method {
    every closing, move in old @moves {
      if move == :close_up {
        closing < @moves.size and @moves[..closing + 1] == (old @moves)[..closing + 1]
      }
    }
  }

pub Diary is Json

// A reload finds the diary that was saved, and so the same game.
pub proof fn reads_back(diary: Diary) { claim json.try_decode<Diary>(json.encode(diary)) == diary }

pub type Week {
  pub readonly depot: Depot,
  // It's over once the depot has closed on Sunday.
  pub readonly is_over: Bool = false,
  // The new stage of each bunch that reached one last night.
  pub readonly overnight: List<Stage> = [],
}
  // Moves are made at opening time.
  claim @depot.hour % hours_a_day == 0
  claim if @is_over { @depot.hour == last_hour }
  claim every method { laws.may_follow(old @depot, @depot) }

pub fn Week.play(edit self, move: Move) {
  claim succeeds == diary_laws.is_allowed(old self, move)
  claim if fails { identical(self, old self) } else { diary_laws.has_played(old self, self, move) }
  claim never panics except [cash_overflows]

  if @is_over { fail Refusal.week_over }
  match move {
    :buy(bunch, spot) => @depot.buy(bunch, spot)
    :move(bunch, spot) => @depot.move(bunch, spot)
    :sell(bunch, order) => @depot.sell(bunch, order)
    :toggle_cover(spot) => @depot.toggle_cover(spot)
    :toggle_shutter(shutter) => @depot.toggle_shutter(shutter)
    :close_up => if @depot.hour == last_hour { @is_over = true } else { @pass_night() }
  }
}

fn Week.pass_night(edit self) {
  require @depot.hour < last_hour

  before = @depot.bunches.map(bunch => bunch.stage())
  @depot.pass_day()
  @overnight.clear()
  for id, bunch in @depot.bunches {
    if bunch.stage() != before[id] { @overnight.push(bunch.stage()) }
  }
}

pub fn Diary.new(number: WeekNumber) -> Diary {
  claim result.number == number and result.moves.is_empty()

  Diary { number }
}

fn opening(number: WeekNumber) -> Week {
  claim laws.is_opening(result.depot, planner.plan_week(number)) and not result.is_over

  Week { depot: Depot(planner.plan_week(number)) }
}

// Only the laws call this and `Week.after`. Each result is optional because a proof reads it as
// none if the call doesn't return.
pub fn opened(number: WeekNumber) -> Week? { opening(number) }

// The week after a move, which is passed over if it's refused.
pub fn Week.after(self, move: Move) -> Week? {
  claim result is some(week)
    and if diary_laws.is_allowed(self, move) {
      diary_laws.has_played(self, week, move)
    } else {
      week == self
    }

  claim result is some(week) and laws.may_follow(@depot, week.depot)

  var week = copy self
  week.play(move) catch _ { return week }
  week
}

// Only a diary that was edited by hand has a move that's refused, and that move is passed over.
pub fn Diary.replay(self) -> Week {
  claim replayed(@number, @moves) == result

  var week = opening(@number)
  for done, move in @moves {
    invariant replayed(@number, @moves[..done]) == week

    week.play(move) catch _ { continue }
  }

  week
}

// Writes a move down, unless the depot refuses it.
pub fn Diary.record(edit self, move: Move) {
  claim replayed(@number, old @moves) is some(before)
    and succeeds == diary_laws.is_allowed(before, move)
    and if succeeds {
      replayed(@number, @moves) is some(after) and diary_laws.has_played(before, after, move)
    }

  claim if fails { identical(self, old self) } else { @moves == old @moves + [move] }

  var week = @replay()
  week.play(move)
  @moves.push(move)
}

pub fn Diary.can_undo(self) -> Bool { @moves.last() is some(move) and move != :close_up }

// Takes back the morning's latest move.
pub fn Diary.undo(edit self) {
  // A night is never taken back, since that would make the fruit greener.
  claim @moves.count(move => move == :close_up) == (old @moves).count(move => move == :close_up)

  // Otherwise, the diary is just as it was before its last move.
  claim if (old @moves).last() is some(move) and move != :close_up {
    @moves + [move] == old @moves
  } else {
    @moves == old @moves
  }

  if @can_undo() { _ = @moves.pop() }
}

// The depot at each hour up to its latest closing. A morning is shown as the player left it.
pub fn Diary.film(self) -> List<Depot> {
  claim every hour, frame in result { frame.hour == hour }
  claim every hour in 1..result.size { laws.may_follow(result[hour - 1], result[hour]) }
  claim if replayed(@number, @moves) is some(week) and week.is_over { result.last() == week.depot }

  var week = opening(@number), frames = List<Depot>()
  for done, move in @moves {
    invariant replayed(@number, @moves[..done]) == week
    invariant frames.size == week.depot.hour + if week.is_over { 1 } else { 0 }
    invariant every hour, frame in frames { frame.hour == hour }
    invariant every hour in 1..frames.size { laws.may_follow(frames[hour - 1], frames[hour]) }
    invariant if frames.last() is some(frame) {
      laws.may_follow(frame, week.depot) and if week.is_over { frame == week.depot }
    }

    if move == :close_up and not week.is_over { frames.append(night_of(week.depot)) }
    week.play(move) catch _ { continue }
  }

  frames
}

// The depot at each hour from now until just before the next morning.
pub fn night_of(depot: Depot) -> List<Depot> {
  claim result.size == min(hours_a_day, last_hour - depot.hour + 1)
  claim every hours, frame in result { laws.hours_later(depot, hours) == frame }

  var frames: List<Depot> = [depot], later = copy depot
  while frames.size < hours_a_day and later.hour < last_hour {
    later.pass_hour()
    frames.push(later)
  }

  frames
}
