import ./market { Shop }
import ./samples { depot_with, shelved }

fn on_a_bicycle(cost: Francs, day: Day = 0) -> Offer {
  Offer { day, source: :bicycle(:eric), cost, ripeness: 200 }
}

test "a bunch is bought once, on its own morning, onto a free spot" {
  var depot = depot_with([shelved(0, 500), on_a_bicycle(3000), on_a_bicycle(3000, day: 1)])
  expect depot.buy(1, 0) fails Refusal.spot_taken
  depot.buy(1, 5)
  expect depot.cash == 22_000 and depot.id_at(5) == 1
  expect depot.buy(1, 6) fails Refusal.not_on_offer
  expect depot.buy(2, 6) fails Refusal.not_on_offer
  expect depot.buy(3, 6) fails Refusal.not_on_offer
}

test "the last franc can be spent, but no more" {
  var depot = depot_with([on_a_bicycle(25_001), on_a_bicycle(25_000)])
  expect depot.buy(0, 0) fails Refusal.too_dear(25_001)
  depot.buy(1, 0)
  expect depot.cash == 0
}

test "a bunch that's moved onto another changes places with it" {
  var depot = depot_with([shelved(0, 500), shelved(1, 2500), on_a_bicycle(3000)])
  depot.move(0, 1)
  expect depot.id_at(1) == 0 and depot.id_at(0) == 1
  depot.move(0, 9)
  expect depot.id_at(9) == 0 and depot.id_at(1) is none
  expect depot.move(2, 4) fails Refusal.not_on_a_shelf
}

test "a bunch can be moved on every morning of the week" {
  var depot = depot_with([shelved(12, 0), shelved(13, 0)])
  loop {
    displaced = depot.id_at(13)
    depot.move(depot.id_at(12) else panic("the spot is empty"), 13)
    expect depot.id_at(12) == displaced
    if depot.day() == last_day { return }
    depot.pass_day()
  }
}

test "no move by day disturbs the gas" {
  order = Order { shop: :bakery, posted: 0, due: 1, quantity: 1, price: 9000 }
  var depot = depot_with([shelved(7, 2500), on_a_bicycle(3000, day: 1)], orders: [order])
  depot.pass_day()
  morning_air = copy depot.air
  expect morning_air[7] > 0 and morning_air[8] > 0

  depot.toggle_cover(7)
  depot.toggle_shutter(Shutter { shelf: 1, side: :left })
  depot.buy(1, 8)
  depot.move(0, 8)
  depot.sell(0, 0)
  expect depot.air == morning_air
}

test "a buyer takes only the stage, the number and the day that they ordered" {
  today = Order { shop: :hotel, posted: 0, due: 0, quantity: 1, price: 9000 }
  offers: List<Offer> = [shelved(0, 1999), shelved(1, 2000), shelved(2, 2999), shelved(3, 3000)]
  var depot = depot_with(offers, orders: [today, Order { ..today, due: 1 }])
  expect depot.sell(0, 0) fails Refusal.wrong_stage(:hotel, :turning)
  expect depot.sell(3, 0) fails Refusal.wrong_stage(:hotel, :spotted)
  expect depot.sell(1, 1) fails Refusal.not_due(1)

  depot.sell(1, 0)
  expect depot.cash == 34_000 and depot.id_at(1) is none
  expect depot.sell(1, 0) fails Refusal.not_on_a_shelf
  expect depot.sell(2, 0) fails Refusal.order_full
}

// Offers a shop the greenest and the ripest bunch of each stage, and lists those that it takes.
fn taken_by(shop: Shop) -> List<Int> {
  edges: List<Ripeness> = [0, 999, 1000, 1999, 2000, 2999, 3000, 3999, 4000]
  offers = List.filled_by(edges.size, id => shelved(id, edges[id]))
  var depot = depot_with(offers, orders: [Order { shop, posted: 0, due: 0, quantity: 9, price: 1 }])
  var taken = List<Int>()
  for id, ripeness in edges {
    depot.sell(id, 0) catch :wrong_stage(_, _) { continue }
    taken.push(ripeness)
  }

  taken
}

test taken_by {
  :kitchen   => [0, 999]
  :school    => [0, 999]
  :lodge     => [0, 999]
  :bus       => [1000, 1999]
  :stall     => [1000, 1999, 2000, 2999]
  :kiosk     => [2000, 2999]
  :hotel     => [2000, 2999]
  :wedding   => [2000, 2999]
  :juice_bar => [2000, 2999, 3000, 3999]
  :bakery    => [3000, 3999]
  :brewer    => [3000, 3999]
}

fn stages(depot: Depot) -> List<Stage> { depot.bunches.map(bunch => bunch.stage()) }

test "green bunches alone ripen by the warmth of their shelf" {
  var depot = depot_with([shelved(0, 100), shelved(6, 100), shelved(12, 100), on_a_bicycle(3000)])
  depot.pass_day()

  // They gain 11, 9 and 7 points an hour.
  expect depot.bunches.map(bunch => bunch.ripeness) == [364, 316, 268, 200]
}

test "a bare yellow bunch hurries its neighbors, the nearest most" {
  var depot = depot_with([shelved(6, 2000), shelved(7, 100), shelved(8, 100), shelved(11, 100)])
  depot.pass_day()
  [_, next, second, far] = depot.bunches.map(bunch => bunch.ripeness) else panic("four bunches")
  expect next > second + 100 and second > far + 50
}

test "one yellow bunch in a tent starts a batch, without turning the room" {
  var depot =
    depot_with([6, 7, 8, 9, 10, 1].map(spot => shelved(spot, if spot == 7 { 2000 } else { 300 })))
  for spot in 6..10 { depot.toggle_cover(spot) }
  depot.pass_day()
  expect stages(depot) == [:turning, :spotted, :turning, :turning, :green, :green]
  expect depot.bunches[4].ripeness == 516 and depot.bunches[5].ripeness == 564
}

test "a draft hurries the bunch that's downwind, and spares the one that's upwind" {
  var depot = depot_with([shelved(7, 500), shelved(8, 2000), shelved(9, 500)])
  depot.toggle_shutter(Shutter { shelf: 1, side: :left })
  depot.pass_day()
  expect stages(depot) == [:green, :yellow, :turning]
  expect depot.bunches[0].ripeness == 500 + 24 * 8
}

test "a bunch that spoils leaves its spot, and can't be sold" {
  order = Order { shop: :brewer, posted: 0, due: 1, quantity: 1, price: 2500 }
  var depot = depot_with([shelved(0, 3900)], orders: [order])
  depot.pass_day()
  expect depot.bunches[0].fate == :spoiled and depot.id_at(0) is none
  expect depot.sell(0, 0) fails Refusal.not_on_a_shelf
}

test "each night has its own day's weather" {
  var weather = [Weather.rainy; 7]
  weather[0] = :sunny
  var depot = Depot(Plan { weather, offers: [shelved(0, 0)], orders: [] })
  depot.pass_day()
  expect depot.bunches[0].ripeness == 24 * 13
  depot.pass_day()
  expect depot.bunches[0].ripeness == 24 * 13 + 24 * 9
}

test "Monday has Sunday's cash, room and shelves, and only the new week's offers and orders" {
  order = Order { shop: :school, posted: 6, due: 6, quantity: 1, price: 5000 }
  overripe = Offer { ..on_a_bicycle(400, day: 6), ripeness: 3990 }
  offers = [100, 200, 300].map(cost => on_a_bicycle(cost, day: 6)) + [overripe, shelved(5, 3990)]
  var sunday = depot_with(offers, orders: [order], weeks_left: 1)
  for _ in 0..6 { sunday.pass_day() }
  for id in 1..=3 { sunday.buy(id, 11 + id) }
  sunday.sell(1, 0)
  sunday.toggle_cover(13)

  monday =
    sunday.next_week(Plan { weather: [:sunny; 7], offers: [on_a_bicycle(500)], orders: [order] })
  expect monday.cash == 29_100 and monday.stock() == 300 and monday.opening_worth == 29_800
  expect monday.room == sunday.room and monday.sold_to(0) == 0 and monday.hours_left() == 144

  // Under its cover it gains 9 points an hour in Sunday's cloud.
  expect monday.bunches.map(bunch => (bunch.offer.cost, bunch.ripeness, bunch.fate))
    == [(300, 416, :shelved(13)), (400, 4000, :spoiled), (500, 200, :unbought)]
}

fn due_on(due: Day, shop: Shop, quantity: Size = 1) -> Order {
  Order { shop, posted: 0, due, quantity, price: 6000 }
}

fn marks(depot: Depot) -> List<Int?> { depot.bunches.map(bunch => bunch.set_aside_for) }

test "a shelved bunch is set aside for a later order that has come in, up to its quantity" {
  unheard_of = Order { ..due_on(3, :hotel), posted: 1 }
  var depot = depot_with(
    [shelved(0, 0), shelved(1, 3500), shelved(2, 0), on_a_bicycle(3000)],
    orders: [due_on(0, :school), due_on(2, :hotel, quantity: 2), unheard_of],
  )
  expect depot.set_aside(0, 0) fails Refusal.not_due_later
  for order in [-1, 2, 3] { expect depot.set_aside(0, order) fails Refusal.no_such_order }
  for id in [-1, 3, 4] { expect depot.set_aside(id, 1) fails Refusal.not_on_a_shelf }

  for id in [0, 1, 1] { depot.set_aside(id, 1) }
  expect depot.set_aside(2, 1) fails Refusal.enough_set_aside(:hotel, 2)
  expect marks(depot) == [1, 1, none, none] and depot.cash == 25_000
}

test "an arrangement follows its bunch, until that's sold, released or set aside for another order" {
  var depot = depot_with([shelved(0, 0), shelved(1, 0), shelved(2, 0)], orders: [
    due_on(0, :school),
    due_on(2, :hotel, quantity: 3),
    due_on(3, :bakery),
  ])
  for id in 0..3 { depot.set_aside(id, 1) }
  depot.set_aside(2, 2)
  depot.move(2, 0)
  expect depot.set_aside(1, 2) fails Refusal.enough_set_aside(:bakery, 1)
  expect marks(depot) == [1, 1, 2]

  depot.sell(0, 0)
  depot.release(1)
  expect marks(depot) == [none, none, 2] and depot.count_set_aside(1) == 0
  for id in [-1, 0, 1, 3] { expect depot.release(id) fails Refusal.not_set_aside }
}

test "a shop collects as its morning opens, and the rest of its order is sold by hand" {
  var depot = depot_with([shelved(12, 0), shelved(13, 0), shelved(14, 0), shelved(15, 0)], orders: [
    due_on(2, :school, quantity: 3),
  ])
  for id in 0..2 { depot.set_aside(id, 0) }
  for _ in 0..47 { depot.pass_hour() }
  expect marks(depot) == [0, 0, none, none] and depot.cash == 25_000

  depot.pass_hour()
  expect depot.cash == 37_000 and depot.count_set_aside(0) == 0 and depot.id_at(12) is none
  expect depot.bunches[0].ripeness == depot.bunches[2].ripeness
  depot.sell(2, 0)
  expect depot.sell(3, 0) fails Refusal.order_full
}

test "a shop leaves a bunch that's at the wrong stage that morning, even by an hour" {
  // Each gains 7 points an hour on the bottom shelf, so the second turns in the night's last.
  var depot =
    depot_with([shelved(12, 831), shelved(17, 832)], orders: [due_on(1, :school, quantity: 2)])
  for id in 0..2 { depot.set_aside(id, 0) }
  depot.pass_day()
  expect depot.bunches.map(bunch => (bunch.ripeness, bunch.fate))
    == [(999, :sold(0, 6000)), (1000, :shelved(17))]
  expect marks(depot) == [none, none] and depot.cash == 31_000
}

test "a bunch that spoils isn't collected, and gives up its place in the order" {
  var depot = depot_with([shelved(0, 3900), shelved(17, 2000)], orders: [due_on(2, :brewer)])
  depot.set_aside(0, 0)
  depot.pass_day()
  expect marks(depot) == [none, none] and depot.cash == 25_000
  depot.set_aside(1, 0)
}
