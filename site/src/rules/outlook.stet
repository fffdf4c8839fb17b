// What the mornings ahead will bring, if the room is left as it is.
import ./depot { Depot, hours_a_day, last_hour }
import ./laws
import ./market { Plan, Shop, asks_for, day_count }

// The depot now, and then on each morning that's left in the week.
pub fn mornings(today: Depot) -> List<Depot> {
  require today.hour <= last_hour
  claim result.size == (last_hour - today.hour) / hours_a_day + 1
  claim result[0] == today
  claim every day in 1..result.size {
    laws.hours_later(result[day - 1], hours_a_day) == result[day]
  }

  var found: List<Depot> = [today], later = copy today
  while later.hour + hours_a_day <= last_hour {
    invariant found.size > 0 and found[0] == today and found[found.size - 1] == later
    invariant later.hour == today.hour + (found.size - 1) * hours_a_day

    later.pass_day()
    found.push(later)
  }

  found
}

// The same, and then each morning of next week. A bunch has a new id there, but keeps its spot.
pub fn mornings_into(today: Depot, next_week: Plan) -> List<Depot> {
  require today.hour <= last_hour and today.hour % hours_a_day == 0 and today.weeks_left > 0
  spec monday = day_count - today.day()
  claim result.size == monday + day_count and result[0] == today
  claim laws.is_next_monday(result[monday - 1], result[monday], next_week)
  claim every day in 1..result.size {
    day == monday or laws.hours_later(result[day - 1], hours_a_day) == result[day]
  }

  this_week = mornings(today)
  this_week + mornings(this_week[this_week.size - 1].next_week(next_week))
}

// The depot halfway through the coming night, when the gas has found its level. On a season's
// last Sunday there's no night, and it's the depot as it is.
pub fn tonight(today: Depot) -> Depot {
  claim laws.hours_later(today, min(hours_a_day / 2, today.hours_left())) == result

  var later = copy today
  for passed in 0..hours_a_day / 2 {
    invariant laws.hours_later(today, min(passed, today.hours_left())) == later

    if later.hours_left() > 0 { later.pass_hour() }
  }

  later
}

// The shelved bunches that a shop would accept and that aren't set aside, ripest first.
pub fn fitting(depot: Depot, shop: Shop) -> List<Int> {
  claim every id: Int {
    result.has(id)
      == (laws.is_shelved(depot, id)
        and not laws.is_set_aside(depot, id)
        and asks_for(shop, depot.bunches[id].stage()))
  }

  var ids = List<Int>()
  for id, bunch in depot.bunches {
    if bunch.set_aside_for is not none { continue }
    if bunch.spot() is not none and asks_for(shop, bunch.stage()) { ids.push(id) }
  }

  ids.sorted_by(id => -depot.bunches[id].ripeness)
}

// How many will fit on one of the mornings ahead. This passes over a bunch that's set aside today,
// even if its shop will have left it by then.
pub fn count_fitting(today: Depot, morning: Depot, shop: Shop) -> Size {
  spoken_for =
    today.bunches.filter(bunch => bunch.set_aside_for is not none).map(bunch => bunch.spot())
  fitting(morning, shop).count(id => not spoken_for.has(morning.bunches[id].spot()))
}

// How many days it is until a bunch is collected, if it's set aside and its shop is going to take
// it. `ahead` has the mornings from today's on.
pub fn days_until_collected(ahead: [Depot], id: Int) -> Int? {
  today = ahead[0]
  order = try today.bunches[id].set_aside_for
  days = today.orders[order].due - today.day()
  if ahead[days].bunches[id].is_sold_to(order) { days } else { none }
}

// A bunch's mark and its order's slip both go by this.
pub fn is_on_course(ahead: [Depot], id: Int) -> Bool { days_until_collected(ahead, id) is not none }

// The orders that are due today and still have room, in the order that they were planned.
pub fn waiting_orders(depot: Depot) -> List<Int> {
  var waiting = List<Int>()
  for index, order in depot.orders {
    if order.due == depot.day() and depot.sold_to(index) < order.quantity { waiting.push(index) }
  }

  waiting
}

// A shop that's waiting today, and would take something that's on the shelves.
pub fn shop_to_serve(depot: Depot) -> Shop? {
  shops = waiting_orders(depot).map(order => depot.orders[order].shop)
  shops.first_where(shop => not fitting(depot, shop).is_empty())
}
