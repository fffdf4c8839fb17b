// What may happen to the game that's played, saved, undone and reloaded. The week, the diary, the
// season and the film claim to keep these laws, and none of this is built into the page.
import ./depot { Depot, hours_a_day, last_hour }
import ./diary { Diary }
import ./for_laws
import ./laws
import ./market { weeks_a_season }
import ./room { has_cover_toggled, has_shutter_toggled }
import ./week { Move, Week, WeekNumber }

pub spec fn is_allowed(week: Week, move: Move) -> Bool {
  not week.is_over and match move {
    :buy(id, spot) => laws.can_buy(week.depot, id, spot)
    :move(id, _) => laws.is_shelved(week.depot, id)
    :sell(id, order) => laws.can_sell(week.depot, id, order)
    :set_aside(id, order) => laws.can_set_aside(week.depot, id, order)
    :release(id) => laws.is_set_aside(week.depot, id)
    :toggle_cover(spot) => laws.can_toggle_cover(week.depot, spot)
    :toggle_shutter(_) | :close_up => true
  }
}

pub spec fn has_played(before: Week, after: Week, move: Move) -> Bool {
  (was, now) = (before.depot, after.depot)
  after.is_over == (move == :close_up and was.hour == last_hour) and match move {
    :buy(id, spot) => laws.has_bought(was, now, id, spot)
    :move(id, spot) => laws.has_moved(was, now, id, spot)
    :sell(id, order) => laws.has_sold(was, now, id, order)
    :set_aside(id, order) => laws.has_marked(was, now, id, order)
    :release(id) => laws.has_marked(was, now, id, none)
    :toggle_cover(spot) =>
      laws.differs_only_in_room(was, now) and has_cover_toggled(was.room, now.room, spot)
    :toggle_shutter(shutter) =>
      laws.differs_only_in_room(was, now) and has_shutter_toggled(was.room, now.room, shutter)
    :close_up => if after.is_over { now == was } else { laws.hours_later(was, hours_a_day) == now }
  }
}

// The game after these moves, played in order from the week's opening.
pub spec fn replayed(monday: Week, moves: [Move]) -> Week? {
  claim if result is some(week) { laws.may_follow(monday.depot, week.depot) }

  last = moves.last() else return monday
  for_laws.after_move(try replayed(monday, moves[..moves.size - 1]), last)
}

// The Monday that comes after these weeks' moves, in the season that began with week `first`.
pub spec fn monday_after(first: WeekNumber, weeks: [List<Move>]) -> Week? {
  if weeks.size >= weeks_a_season { return none }
  last = weeks.last() else return for_laws.first_monday(first)
  sunday = try replayed(try monday_after(first, weeks[..weeks.size - 1]), last)
  for_laws.next_monday(sunday, first, weeks.size)
}

// The game that a diary stands for.
pub spec fn rebuilt(diary: Diary) -> Week? {
  replayed(try monday_after(diary.first_week(), diary.earlier), diary.moves)
}

// The game as it stood after the first few of this week's moves.
pub spec fn rebuilt_up_to(diary: Diary, end: Int) -> Week? {
  replayed(try monday_after(diary.first_week(), diary.earlier), diary.moves[..end])
}

pub proof fn later_moves_follow(monday: Week, moves: [Move], end: Int) {
  require 0 <= end <= moves.size
  claim if replayed(monday, moves) is some(now) {
    replayed(monday, moves[..end]) is some(then) and laws.may_follow(then.depot, now.depot)
  }

  if end < moves.size { later_moves_follow(monday, moves[..moves.size - 1], end) }
}

pub spec fn keeps_earlier_weeks(before: Diary, after: Diary) -> Bool {
  after.first_week() == before.first_week()
    and before.earlier.size <= after.earlier.size
    and after.earlier[..before.earlier.size] == before.earlier
}

// This holds even across Undo, which can take back this morning's trade. No fruit gets greener or
// unspoils, and what was bought or sold on an earlier day stays so.
pub spec fn keeps_the_past(before: Depot, after: Depot) -> Bool {
  today = before.hour / hours_a_day
  after.hour >= before.hour
    and after.bunches.size == before.bunches.size
    and every id, bunch in before.bunches {
      later = after.bunches[id]
      later.offer == bunch.offer
        and later.ripeness >= bunch.ripeness
        and (if bunch.fate != :unbought and bunch.offer.day < today { later.fate != :unbought })
        and (if bunch.fate == :spoiled { later == bunch })
        and if bunch.fate is :sold(order, _) and before.orders[order].due < today { later == bunch }
    }
}
