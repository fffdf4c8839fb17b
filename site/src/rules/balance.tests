// Plays whole weeks with two simple players, to check that the game can be won, and only by
// arranging the room.
import random { Rng }
import ./accounts
import ./depot { Depot }
import ./market { last_day }
import ./outlook
import ./planner
import ./room { Shutter, Side, shelf_count, spot_count }

// Fills today's orders, the dearest first, but only those that had been posted by the given day.
fn sell_what_fits(edit depot: Depot, known_by: Int = last_day) {
  known = outlook.waiting_orders(depot).filter(order => depot.orders[order].posted <= known_by)
  for order in known.sorted_by(order => -depot.orders[order].price) {
    for id in outlook.fitting(depot, depot.orders[order].shop) {
      depot.sell(id, order) catch _ { break }
    }
  }
}

fn buy_one(edit depot: Depot, edit rng: Rng) {
  depot.buy(rng.below(depot.bunches.size), rng.below(spot_count)) catch _ { return }
}

fn tinker(edit depot: Depot, edit rng: Rng) {
  spot = rng.below(spot_count)
  match rng.below(5) {
    0 => depot.toggle_cover(spot) catch _ { return }
    1 => depot.toggle_shutter(Shutter {
      shelf: rng.below(shelf_count),
      side: Side.all[rng.below(2)],
    })
    2 => for _ in 0..5 { buy_one(edit depot, edit rng) }
    else => depot.move(depot.id_at(spot) else return, rng.below(spot_count)) catch _ { return }
  }
}

// The cash on Sunday if the room is left alone, counting only the orders that are known today.
fn prospects(today: Depot) -> Int {
  var depot = copy today
  sell_what_fits(edit depot)
  while depot.day() < last_day {
    depot.pass_day()
    sell_what_fits(edit depot, known_by: today.day())
  }

  depot.cash
}

// Each morning, this player tries some small changes, and keeps those that do no harm.
fn play_with_care(week: Int, tries: Int) -> Depot {
  var depot = Depot(planner.plan_week(week)), rng = random.new(week)
  loop {
    var best = prospects(depot)
    for _ in 0..tries {
      var trial = copy depot
      for _ in 0..=rng.below(3) { tinker(edit trial, edit rng) }
      worth = prospects(trial)
      if worth >= best { (depot, best) = (trial, worth) }
      sell_what_fits(edit depot)
    }

    if depot.day() == last_day { return depot }
    depot.pass_day()
  }
}

// This player buys about as many bunches as are ordered, and puts them anywhere.
fn play_without_care(week: Int) -> Depot {
  var depot = Depot(planner.plan_week(week)), rng = random.new(week)
  loop {
    sell_what_fits(edit depot)
    for _ in 0..50 { buy_one(edit depot, edit rng) }
    sell_what_fits(edit depot)
    if depot.day() == last_day { return depot }
    depot.pass_day()
  }
}

// Each week is played alone, so what's left on its Sunday is charged to it.
fn stars(sunday: Depot) -> Int {
  accounts.stars(sunday.orders, accounts.of(sunday, is_over: true).earnings())
}

test "arranging the room wins three stars, and ignoring it wins one at most" {
  set_time_limit(3m)
  for week in 1..=2 {
    expect stars(play_with_care(week, 400)) == 3
    expect stars(play_without_care(week)) <= 1
  }
}
