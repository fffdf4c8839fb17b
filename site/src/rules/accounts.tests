import ./market { Offer }
import ./samples { depot_with, shelved }

test "the accounts count what was bought, and what became of it" {
  offer = Offer { day: 0, source: :bicycle(:eric), cost: 2500, ripeness: 0 }
  order = Order { shop: :hotel, posted: 0, due: 0, quantity: 2, price: 9000 }
  var depot = depot_with([shelved(0, 2500), shelved(1, 3990), offer, offer, offer], orders: [order])
  depot.buy(2, 10)
  depot.buy(3, 11)
  depot.sell(0, 0)
  depot.pass_day()
  expect of(depot)
    == Accounts { sales: 9000, purchases: 5000, bought: 4, sold: 1, spoiled: 1, shelved: 2 }
  expect of(depot).earnings() == 4000

  // Filling the order would make 10,800, and the first star is won by reaching its target exactly.
  expect star_targets(depot.orders) == [4000, 8000, 9000] and stars(depot) == 1
}

test "an order that pays less than a bunch costs doesn't lower the targets" {
  order = Order { shop: :hotel, posted: 0, due: 0, quantity: 10, price: 13_600 }
  expect star_targets([order, Order { ..order, price: 2000 }]) == [40_000, 75_000, 90_000]
}
