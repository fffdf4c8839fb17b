import ./samples { depot_with, shelved }

fn on_a_bicycle(cost: Francs, day: Day = 0) -> Offer {
  Offer { day, source: :bicycle(:eric), cost, ripeness: 200 }
}

test "a bunch is bought once, on its own morning, onto a free spot" {
  var depot = depot_with([shelved(0, 500), on_a_bicycle(3000), on_a_bicycle(3000, day: 1)])
  expect depot.buy(1, 0) fails Refusal.spot_taken
  depot.buy(1, 5)
  expect depot.cash == 22_000 and depot.id_at(5) == 1
  expect depot.buy(1, 6) fails Refusal.not_on_offer
  expect depot.buy(2, 6) fails Refusal.not_on_offer
  expect depot.buy(3, 6) fails Refusal.not_on_offer
}

test "the last franc can be spent, but no more" {
  var depot = depot_with([on_a_bicycle(25_001), on_a_bicycle(25_000)])
  expect depot.buy(0, 0) fails Refusal.too_dear(25_001)
  depot.buy(1, 0)
  expect depot.cash == 0
}

test "a bunch that's moved onto another changes places with it" {
  var depot = depot_with([shelved(0, 500), shelved(1, 2500), on_a_bicycle(3000)])
  depot.move(0, 1)
  expect depot.id_at(1) == 0 and depot.id_at(0) == 1
  depot.move(0, 9)
  expect depot.id_at(9) == 0 and depot.id_at(1) is none
  expect depot.move(2, 4) fails Refusal.not_on_a_shelf
}

test "a buyer takes only the stage, the number and the day that they ordered" {
  today = Order { shop: :hotel, posted: 0, due: 0, quantity: 1, price: 9000 }
  offers: List<Offer> = [shelved(0, 1999), shelved(1, 2000), shelved(2, 2999), shelved(3, 3000)]
  var depot = depot_with(offers, orders: [today, Order { ..today, due: 1 }])
  expect depot.sell(0, 0) fails Refusal.wrong_stage(:hotel, :turning)
  expect depot.sell(3, 0) fails Refusal.wrong_stage(:hotel, :spotted)
  expect depot.sell(1, 1) fails Refusal.not_due(1)

  depot.sell(1, 0)
  expect depot.cash == 34_000 and depot.id_at(1) is none
  expect depot.sell(1, 0) fails Refusal.not_on_a_shelf
  expect depot.sell(2, 0) fails Refusal.order_full
}
