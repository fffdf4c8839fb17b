import ./market { Order }
import ./samples { depot_with, shelved }

test "the outlook has every morning up to Sunday" {
  ahead = mornings(depot_with([shelved(6, 100)]))
  expect ahead.map(morning => morning.day()) == [0, 1, 2, 3, 4, 5, 6]
  expect ahead[..4].map(morning => morning.bunches[0].ripeness) == [100, 316, 532, 748]
  expect mornings(ahead[6]) == [ahead[6]] and tonight(ahead[6]) == ahead[6]
}

test "a shop is offered the ripest bunch that it would take" {
  depot = depot_with([shelved(0, 1200), shelved(1, 3100), shelved(2, 2900), shelved(3, 900)])
  expect fitting(depot, :stall) == [2, 0]
}

test "an order waits on its day, until it's full" {
  today = Order { shop: :school, posted: 0, due: 0, quantity: 1, price: 5000 }
  var depot = depot_with([shelved(0, 0)], orders: [today, Order { ..today, due: 1 }, today])
  expect waiting_orders(depot) == [0, 2]
  depot.sell(0, 0)
  expect waiting_orders(depot) == [2] and fitting(depot, :school).is_empty()
}

test "a bunch that's set aside is offered to nobody else, whether or not its shop will take it" {
  today = Order { shop: :school, posted: 0, due: 0, quantity: 1, price: 5000 }
  var depot = depot_with([shelved(12, 0), shelved(13, 0)], orders: [
    today,
    Order { ..today, due: 2 },
    Order { ..today, shop: :bakery, due: 1 },
  ])
  depot.set_aside(0, 1)
  expect fitting(depot, :school) == [1] and shop_to_serve(depot) == :school
  depot.set_aside(1, 2)
  expect shop_to_serve(depot) is none

  // The bakery will leave its green bunch.
  ahead = mornings(depot)
  expect days_until_collected(ahead, 0) == 2 and days_until_collected(ahead, 1) is none
  expect fitting(ahead[3], :lodge) == [1] and count_fitting(depot, ahead[3], :lodge) == 0
  expect count_fitting(ahead[1], ahead[3], :lodge) == 1
}
