import ./market { Offer, OtherWeeks }
import ./samples { depot_with, shelved }

// One bunch is sold, one spoils, two stay shelved, and one is never bought.
fn after_some_trade(weeks_left: OtherWeeks) -> Depot {
  offers = [(5000, 2500), (700, 3990), (2500, 0), (100, 0)].map(((cost, ripeness)) => {
    Offer { day: 0, source: :bicycle(:eric), cost, ripeness }
  })

  order = Order { shop: :hotel, posted: 0, due: 0, quantity: 2, price: 9700 }
  var depot = depot_with(offers + [shelved(17, 0)], orders: [order], weeks_left: weeks_left)
  for id in 0..3 { depot.buy(id, id) }
  depot.sell(0, 0)
  depot.pass_day()
  depot
}

test "the accounts count what was bought, and what became of it" {
  depot = after_some_trade(1)
  expect of(depot) == Accounts {
    sales: 9700,
    cost_of_sold: 5000,
    cost_of_spoiled: 700,
    stock: 2500,
    written_off: 0,
    handled: 4,
    sold: 1,
    spoiled: 1,
    shelved: 2,
  }

  expect of(depot).earnings() == 4000

  // Filling the order would make 12,200, and the first star is won by reaching its target exactly.
  expect star_targets(depot.orders) == [4000, 9000, 10_000]
  expect stars(depot.orders, 4000) == 1 and stars(depot.orders, 3999) == 0
}

test "stock is charged only when the season's last week closes" {
  expect of(after_some_trade(1), is_over: true).earnings() == 4000
  expect of(after_some_trade(0)).earnings() == 4000
  last = of(after_some_trade(0), is_over: true)
  expect (last.earnings(), last.stock, last.written_off, last.shelved) == (1500, 0, 2500, 2)
}

test "an order that pays less than a bunch costs doesn't lower the targets" {
  order = Order { shop: :hotel, posted: 0, due: 0, quantity: 10, price: 13_600 }
  expect star_targets([order, Order { ..order, price: 2000 }]) == [40_000, 75_000, 90_000]
}
