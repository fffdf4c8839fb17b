// What may happen to the game that's played, saved, undone and reloaded. The methods in diary.stet
// claim to keep these laws, and none of this is built into the page.
import ./depot { hours_a_day, last_hour }
import ./diary { Move, Week }
import ./laws
import ./room { has_cover_toggled, has_shutter_toggled }

pub spec fn is_allowed(week: Week, move: Move) -> Bool {
  not week.is_over and match move {
    :buy(id, spot) => laws.can_buy(week.depot, id, spot)
    :move(id, _) => laws.is_shelved(week.depot, id)
    :sell(id, order) => laws.can_sell(week.depot, id, order)
    :toggle_cover(spot) => laws.can_toggle_cover(week.depot, spot)
    :toggle_shutter(_) | :close_up => true
  }
}

pub spec fn has_played(before: Week, after: Week, move: Move) -> Bool {
  (was, now) = (before.depot, after.depot)
  after.is_over == (move == :close_up and was.hour == last_hour) and match move {
    :buy(id, spot) => laws.has_bought(was, now, id, spot)
    :move(id, spot) => laws.has_moved(was, now, id, spot)
    :sell(id, order) => laws.has_sold(was, now, id, order)
    :toggle_cover(spot) =>
      laws.differs_only_in_room(was, now) and has_cover_toggled(was.room, now.room, spot)
    :toggle_shutter(shutter) =>
      laws.differs_only_in_room(was, now) and has_shutter_toggled(was.room, now.room, shutter)
    :close_up => if after.is_over { now == was } else { laws.hours_later(was, hours_a_day) == now }
  }
}
