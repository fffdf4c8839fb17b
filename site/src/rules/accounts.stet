// A week's figures so far, and the stars that they win.
import ./depot { Depot }
import ./laws
import ./market { Francs, Order }

pub data Accounts {
  sales: Francs,
  cost_of_sold: Francs,
  cost_of_spoiled: Francs,
  // What the shelved fruit cost is stock until the season ends, and is then written off.
  stock: Francs,
  written_off: Francs,
  // The bunches that the week opened with or bought.
  handled: Size,
  sold: Size,
  spoiled: Size,
  shelved: Size,
}

pub fn Accounts.earnings(self) -> Int { @sales - @cost_of_sold - @cost_of_spoiled - @written_off }

// `is_over` says whether the depot has closed on Sunday.
pub fn of(depot: Depot, is_over: Bool = false) -> Accounts {
  claim result.handled == result.sold + result.spoiled + result.shelved
  claim result.stock == if is_over and depot.weeks_left == 0 { 0 } else { laws.stock(depot) }
  claim depot.cash + result.stock == depot.opening_worth + result.earnings()

  // Buying ahead costs nothing until the season ends.
  claim result.earnings() == result.stock - laws.stock(depot) + depot.bunches.sum(laws.margin)

  written_off = if is_over and depot.weeks_left == 0 { depot.stock() } else { 0 }
  Accounts {
    sales: depot.bunches.sum(bunch => bunch.fetched()),
    cost_of_sold: depot.bunches.sum(bunch => if bunch.fate is :sold(_, _) {
      bunch.paid()
    } else {
      0
    }),
    cost_of_spoiled: depot.bunches.sum(bunch => if bunch.fate == :spoiled {
      bunch.paid()
    } else {
      0
    }),
    stock: depot.stock() - written_off,
    written_off,
    handled: depot.bunches.count(bunch => bunch.fate != :unbought),
    sold: depot.bunches.count(bunch => bunch.fate is :sold(_, _)),
    spoiled: depot.bunches.count(bunch => bunch.fate == :spoiled),
    shelved: depot.bunches.count(bunch => bunch.fate is :shelved(_)),
  }
}

const usual_cost = 3600

// The earnings that win one, two and three stars. Each is a share of what filling every order
// would make, to the thousand francs below.
pub fn star_targets(orders: [Order]) -> List<Int> {
  possible = orders.sum(order => order.quantity * max(order.price - usual_cost, 0))
  [40, 75, 90].map(percent => possible * percent / 100 / 1000 * 1000)
}

pub fn stars(orders: [Order], earnings: Int) -> Size {
  star_targets(orders).count(target => earnings >= target)
}
