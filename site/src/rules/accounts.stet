// The figures that a week closes with.
import ./depot { Depot, opening_cash }
import ./market { Francs, Order }

pub data Accounts {
  sales: Francs,
  purchases: Francs,
  bought: Size,
  sold: Size,
  spoiled: Size,
  shelved: Size,
}

pub fn Accounts.earnings(self) -> Int { @sales - @purchases }

pub fn of(depot: Depot) -> Accounts {
  claim result.bought == result.sold + result.spoiled + result.shelved
  claim result.earnings() == depot.cash - opening_cash

  Accounts {
    sales: depot.bunches.sum(bunch => bunch.fetched()),
    purchases: depot.bunches.sum(bunch => bunch.paid()),
    bought: depot.bunches.count(bunch => bunch.fate != :unbought),
    sold: depot.bunches.count(bunch => bunch.fate is :sold(_, _)),
    spoiled: depot.bunches.count(bunch => bunch.fate == :spoiled),
    shelved: depot.bunches.count(bunch => bunch.fate is :shelved(_)),
  }
}

const usual_cost = 3600

// The earnings that win one, two and three stars. Each is a share of what filling every order
// would make, to the thousand francs below.
pub fn star_targets(orders: [Order]) -> List<Int> {
  possible = orders.sum(order => order.quantity * max(order.price - usual_cost, 0))
  [40, 75, 90].map(percent => possible * percent / 100 / 1000 * 1000)
}

pub fn stars(depot: Depot) -> Size {
  star_targets(depot.orders).count(target => of(depot).earnings() >= target)
}
