// What the mornings ahead will bring, if the room is left as it is.
import ./depot { Depot, hours_a_day, last_hour }
import ./laws
import ./market { Shop, asks_for }

// The depot now, and then on each morning that's left in the week.
pub fn mornings(today: Depot) -> List<Depot> {
  claim result.size == (last_hour - today.hour) / hours_a_day + 1
  claim result[0] == today
  claim every day in 1..result.size {
    laws.hours_later(result[day - 1], hours_a_day) == result[day]
  }

  var found: List<Depot> = [today], later = copy today
  while later.hour + hours_a_day <= last_hour {
    invariant found.size > 0 and found[0] == today and found[found.size - 1] == later
    invariant later.hour == today.hour + (found.size - 1) * hours_a_day

    later.pass_day()
    found.push(later)
  }

  found
}

// The depot halfway through the coming night, when the gas has found its level.
pub fn tonight(today: Depot) -> Depot {
  claim laws.hours_later(today, min(hours_a_day / 2, last_hour - today.hour)) == result

  var later = copy today
  for passed in 0..hours_a_day / 2 {
    invariant laws.hours_later(today, min(passed, last_hour - today.hour)) == later

    if later.hour < last_hour { later.pass_hour() }
  }

  later
}

// The shelved bunches that a shop would accept, ripest first.
pub fn fitting(depot: Depot, shop: Shop) -> List<Int> {
  claim every id: Int {
    result.has(id) == (laws.is_shelved(depot, id) and asks_for(shop, depot.bunches[id].stage()))
  }

  var ids = List<Int>()
  for id, bunch in depot.bunches {
    if bunch.spot() is not none and asks_for(shop, bunch.stage()) { ids.push(id) }
  }

  ids.sorted_by(id => -depot.bunches[id].ripeness)
}

// The orders that are due today and still have room, in the order that they were planned.
pub fn waiting_orders(depot: Depot) -> List<Int> {
  var waiting = List<Int>()
  for index, order in depot.orders {
    if order.due == depot.day() and depot.sold_to(index) < order.quantity { waiting.push(index) }
  }

  waiting
}

// A shop that's waiting today, and would take something that's on the shelves.
pub fn shop_to_serve(depot: Depot) -> Shop? {
  shops = waiting_orders(depot).map(order => depot.orders[order].shop)
  shops.first_where(shop => not fitting(depot, shop).is_empty())
}
