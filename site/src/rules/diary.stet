// A game is saved as its week's number and the player's moves. The depot is always rebuilt from
// those by its own methods, so nothing that's been saved can break its rules.
import json { Json }
import ./depot { Depot, Refusal, hours_a_day, last_hour }
import ./diary_laws
import ./laws
import ./planner
import ./ripening { Stage }
import ./room { Shutter, Spot }

pub type Move =
  | buy(bunch: Int, spot: Spot)
  | move(bunch: Int, spot: Spot)
  | sell(bunch: Int, order: Int)
  | toggle_cover(Spot)
  | toggle_shutter(Shutter)
  | close_up

pub Move is Json

pub type WeekNumber = Int where 1 <= it

pub data Diary is Json { number: WeekNumber = 1, moves: List<Move> = [] }

pub type Week {
  pub readonly depot: Depot,
  // It's over once the depot has closed on Sunday.
  pub readonly is_over: Bool = false,
  // The new stage of each bunch that reached one last night.
  pub readonly overnight: List<Stage> = [],
}
  // Moves are made at opening time.
  claim @depot.hour % hours_a_day == 0
  claim if @is_over { @depot.hour == last_hour }
  claim every method { laws.may_follow(old @depot, @depot) }

pub fn Week.play(edit self, move: Move) {
  claim succeeds == diary_laws.is_allowed(old self, move)
  claim if fails { identical(self, old self) } else { diary_laws.has_played(old self, self, move) }

  // A sale could overflow the cash, though only at prices that the planner never sets.
  claim never panics except [Depot.sell]

  if @is_over { fail Refusal.week_over }
  match move {
    :buy(bunch, spot) => @depot.buy(bunch, spot)
    :move(bunch, spot) => @depot.move(bunch, spot)
    :sell(bunch, order) => @depot.sell(bunch, order)
    :toggle_cover(spot) => @depot.toggle_cover(spot)
    :toggle_shutter(shutter) => @depot.toggle_shutter(shutter)
    :close_up => if @depot.hour == last_hour { @is_over = true } else { @pass_night() }
  }
}

fn Week.pass_night(edit self) {
  require @depot.hour < last_hour

  before = @depot.bunches.map(bunch => bunch.stage())
  @depot.pass_day()
  @overnight.clear()
  for id, bunch in @depot.bunches {
    if bunch.stage() != before[id] { @overnight.push(bunch.stage()) }
  }
}

fn Diary.opening(self) -> Week { Week { depot: Depot(planner.plan_week(@number)) } }

// Only a diary that was edited by hand has a move that's refused, and that move is passed over.
pub fn Diary.replay(self) -> Week {
  var week = @opening()
  for move in @moves {
    week.play(move) catch _ { continue }
  }

  week
}

// Writes a move down, unless the depot refuses it.
pub fn Diary.record(edit self, move: Move) {
  var week = @replay()
  week.play(move)
  @moves.push(move)
}

pub fn Diary.can_undo(self) -> Bool { @moves.last() is some(move) and move != :close_up }

// Takes back the morning's latest move.
pub fn Diary.undo(edit self) {
  // A night is never taken back, since that would make the fruit greener.
  claim @moves.count(move => move == :close_up) == (old @moves).count(move => move == :close_up)

  if @can_undo() { _ = @moves.pop() }
}

// The depot at each hour up to its latest closing. A morning is shown as the player left it.
pub fn Diary.film(self) -> List<Depot> {
  var week = @opening(), frames = List<Depot>()
  for move in @moves {
    if move == :close_up and not week.is_over { frames.append(night_of(week.depot)) }
    week.play(move) catch _ { continue }
  }

  frames
}

// The depot at each hour from now until just before the next morning.
pub fn night_of(depot: Depot) -> List<Depot> {
  claim result.size == min(hours_a_day, last_hour - depot.hour + 1)
  claim every hours, frame in result { laws.hours_later(depot, hours) == frame }

  var frames: List<Depot> = [depot], later = copy depot
  while frames.size < hours_a_day and later.hour < last_hour {
    later.pass_hour()
    frames.push(later)
  }

  frames
}
