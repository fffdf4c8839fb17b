import codec
import sha256
import ./ripening { stage_at }

test "a week's number decides its plan" {
  expect plan_week(1) == plan_week(1)
  expect plan_week(1) != plan_week(2)
}

test "three cyclists bring green bunches on each weekday, and none at the weekend" (week: Int) {
  for day in 0..day_count {
    brought =
      plan_week(week).offers.filter(offer => offer.day == day and offer.source is :bicycle(_))
    expect brought.all(offer => stage_at(offer.ripeness) == :green and offer.cost > 0)
    expect Set.of(brought.map(offer => offer.source)).size == if day < 5 { 3 } else { 0 }
  }
}

test "shops order for today, for tomorrow and for next week, and never for the past" (week: Int) {
  orders = plan_week(week).orders
  expect orders.all(order => order.posted <= order.due and order.quantity > 0)
  expect orders.any(order => order.due == order.posted)
  expect orders.any(order => order.due == order.posted + 1)
  expect orders.any(order => order.shop == :lodge and order.due == 6)
}

test "no shop has two orders for one day" (week: Int) {
  orders = plan_week(week).orders
  expect Set.of(orders.map(order => (order.shop, order.due))).size == orders.size
}

fn wanted_by(shop: Shop, plan: Plan) -> Int {
  plan.orders.filter(order => order.shop == shop).sum(order => order.quantity)
}

test "the wedding and the lodge want more as the season goes on" {
  plans = List.filled_by(5, index => plan_week(index + 1, weeks_before: index % 4))
  expect plans.map(plan => wanted_by(:wedding, plan)) == [5, 5, 7, 8, 4]
  expect plans.map(plan => wanted_by(:lodge, plan)) == [3, 4, 5, 6, 3]
}

test "a later week differs only in those two orders, and in having no free bunches" (week: Int) {
  weeks_before = each(1..=3)
  (first, later) = (plan_week(week), plan_week(week, weeks_before: weeks_before))
  expect later.weather == first.weather and later.offers == first.offers[4..]
  expect later.orders == first.orders.map(order => match order.shop {
    :wedding | :lodge => Order { ..order, quantity: order.quantity + weeks_before }
    else => order
  })
}

// A saved game is replayed against its week's plan, so a new plan changes what was bought and sold.
test "the first twenty weeks are planned as they were when people saved them" {
  var text = ""
  for week in 1..=20 {
    plan = plan_week(week)
    for weather in plan.weather { text.add("{weather.name} ") }
    for offer in plan.offers { text.add("{offer.day} {offer.cost} {offer.ripeness} ") }
    for order in plan.orders {
      text.add("{order.shop.name} {order.posted} {order.due} {order.quantity} {order.price} ")
    }
  }

  expect codec.hex(sha256.sha256(text))[..16] == "ae28ee5604a5dd72"
}
