import ./samples { depot_with, shelved }

test "an order counts its own bunches by their course, and then the free ones that will fit" {
  order = Order { shop: :school, posted: 0, due: 1, quantity: 2, price: 5000 }

  // Only the first will have turned by tomorrow.
  var depot = depot_with([shelved(0, 900), shelved(12, 0), shelved(13, 0)], orders: [order])
  for id in 0..2 { depot.set_aside(id, 0) }
  monday = of_this_week(outlook.mornings(depot), 0)
  expect monday == Tally { order, standing: :later, set_aside: 2, astray: 1, ready: 2 }
  expect not monday.is_enough()

  depot.pass_day()
  tuesday = of_this_week(outlook.mornings(depot), 0)
  expect tuesday == Tally { order, standing: :open, sold: 1, ready: 1 } and tuesday.is_enough()
  depot.sell(2, 0)
  expect standing(depot, 0) == :filled
}
