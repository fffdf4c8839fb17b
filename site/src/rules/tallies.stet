// How an order is getting on, as its slip shows it. `ahead` has the mornings from today's on.
import ./depot { Depot }
import ./market { Order, day_count }
import ./outlook

// An order for a `later` day has bunches set aside for it. One for today buys them, and is `open`
// until it's `filled`.
pub type Standing = later | open | filled

pub fn standing(today: Depot, order: Int) -> Standing {
  require today.orders[order].due >= today.day()

  if today.orders[order].due > today.day() { return :later }
  if today.sold_to(order) < today.orders[order].quantity { :open } else { :filled }
}

pub data Tally {
  order: Order,
  standing: Standing,
  sold: Size = 0,
  set_aside: Size = 0,
  // Those of its own bunches that aren't on course.
  astray: Size = 0,
  // Its own bunches that are on course, and the free ones that will fit on its morning.
  ready: Size,
}

// Other bunches don't make up for one of its own that the shop is going to leave.
pub fn Tally.is_enough(self) -> Bool { @astray == 0 and @sold + @ready >= @order.quantity }

pub fn of_this_week(ahead: [Depot], index: Int) -> Tally {
  today = ahead[0]
  order = today.orders[index]
  var on_course = 0, astray = 0
  for id, bunch in today.bunches {
    if bunch.set_aside_for != index { continue }
    if outlook.is_on_course(ahead, id) { on_course += 1 } else { astray += 1 }
  }

  Tally {
    order,
    standing: standing(today, index),
    sold: today.sold_to(index),
    set_aside: on_course + astray,
    astray,
    ready: on_course + outlook.count_fitting(today, ahead[order.due - today.day()], order.shop),
  }
}

// Nothing can be sold to one of next week's orders yet, or set aside for it.
pub fn of_next_week(ahead: [Depot], order: Order) -> Tally {
  today = ahead[0]
  morning = ahead[day_count + order.due - today.day()]
  Tally { order, standing: :later, ready: outlook.count_fitting(today, morning, order.shop) }
}
