// A game is saved as its week's number and the player's moves this season. The depot is always
// rebuilt from those by its own methods, so nothing that's been saved can break its rules.
import json { Json }
import ./diary_laws { rebuilt }
import ./laws
import ./market { day_count, weeks_a_season }
import ./season { Season }
import ./week { Move, Week, WeekNumber }

// `moves` are those of week `number`, and `earlier` has those of each week before it in its season.
pub type Diary {
  pub readonly number: WeekNumber = 1,
  pub readonly moves: List<Move> = [],
  pub readonly earlier: List<List<Move>> = [],
}
  claim @earlier.size < weeks_a_season and @earlier.size < @number
  claim every moves in @earlier { is_a_whole_week(moves) }
  // Once the next week has begun, nothing changes a week's moves.
  claim every method { diary_laws.keeps_earlier_weeks(old self, self) }
  // Whatever else is done to a diary, the game that's rebuilt from it has the same past.
  claim every method except [start_next_week, start_week_over] {
    @number == old @number
      and if rebuilt(old self) is some(before) {
        rebuilt(self) is some(after) and diary_laws.keeps_the_past(before.depot, after.depot)
      }
  }
  // Once the depot has closed, nothing is added to that day or taken from it, even on Sunday.
  claim every method except [start_next_week, start_week_over] {
    every closing, move in old @moves {
      if move == :close_up {
        closing < @moves.size and @moves[..closing + 1] == (old @moves)[..closing + 1]
      }
    }
  }

pub Diary is Json

// A reload finds the diary that was saved, and so the same game.
pub proof fn reads_back(diary: Diary) { claim json.try_decode<Diary>(json.encode(diary)) == diary }

// Begins a season.
pub fn Diary.new(number: WeekNumber) -> Diary {
  claim result.number == number and result.moves.is_empty() and result.earlier.is_empty()

  Diary { number }
}

pub fn Diary.first_week(self) -> WeekNumber { @number - @earlier.size }

pub fn Diary.replay(self, season: Season) -> Week {
  require season.leads_up_to(self)
  claim rebuilt(self) == result

  season.monday.after_all(@moves)
}

// Writes a move down, unless the depot refuses it.
pub fn Diary.record(edit self, move: Move, season: Season) {
  require season.leads_up_to(self)
  claim rebuilt(old self) is some(before)
    and succeeds == diary_laws.is_allowed(before, move)
    and if succeeds {
      rebuilt(self) is some(after) and diary_laws.has_played(before, after, move)
    }

  claim if fails { identical(self, old self) } else { @moves == old @moves + [move] }

  var week = @replay(season)
  week.play(move)
  @moves.push(move)
}

pub fn Diary.can_undo(self) -> Bool { @moves.last() is some(move) and move != :close_up }

// Takes back the morning's latest move.
pub fn Diary.undo(edit self) {
  // A night is never taken back, since that would make the fruit greener.
  claim @moves.count(move => move == :close_up) == (old @moves).count(move => move == :close_up)

  // Nor is a collection. A bunch that was sold by the time that a morning opened stays sold.
  claim every closing, move in old @moves {
    if move == :close_up and rebuilt(self) is some(now) {
      diary_laws.rebuilt_up_to(old self, closing + 1) is some(morning)
        and laws.may_follow(morning.depot, now.depot)
    }
  }

  // Otherwise, the diary is just as it was before its last move.
  claim if (old @moves).last() is some(move) and move != :close_up {
    @moves + [move] == old @moves
  } else {
    @moves == old @moves
  }

  if @can_undo() { _ = @moves.pop() }
  prove every end in 0..=@moves.size {
    if rebuilt(self) is some(now) {
      diary_laws.rebuilt_up_to(self, end) is some(then) and laws.may_follow(then.depot, now.depot)
    }
  } by {
    if diary_laws.monday_after(@first_week(), @earlier) is some(monday) {
      diary_laws.later_moves_follow(monday, @moves, end)
    }
  }
}

// Closing up is never refused until the week is over.
fn is_a_whole_week(moves: [Move]) -> Bool { moves.count(move => move == :close_up) >= day_count }

pub fn Diary.start_next_week(edit self) {
  require is_a_whole_week(@moves) and @earlier.size + 1 < weeks_a_season
  claim @number == old @number + 1 and @earlier == old @earlier + [old @moves] and @moves.is_empty()

  @earlier.push(replace(edit @moves, []))
  @number += 1
}

pub fn Diary.start_week_over(edit self) {
  claim @number == old @number and @earlier == old @earlier and @moves.is_empty()

  @moves.clear()
}
