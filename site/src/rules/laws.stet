// What may happen to the depot, stated apart from the code that does it. The methods in depot.stet
// claim to keep these laws, and none of this is built into the page.
import ./air { drifted }
import ./depot { Bunch, Depot, Fate, hours_a_day, opening_cash }
import ./for_laws
import ./market { Offer, Order, Plan, asks_for }
import ./ripening { Gas, Warmth, fully_spoiled, speed, stage_at }
import ./room { Spot, cover_count, spot_count }

// A season opens in clean air, and only its free bunches are on the shelves.
pub spec fn is_opening(depot: Depot, plan: Plan) -> Bool {
  depot.hour == 0
    and depot.opening_worth == opening_cash
    and depot.weather == plan.weather
    and depot.orders == plan.orders
    and depot.room.is_bare_and_shut()
    and (every gas in depot.air { gas == 0 })
    and depot.bunches.size == plan.offers.size
    and every id, offer in plan.offers {
      depot.bunches[id] == Bunch {
        offer,
        ripeness: offer.ripeness,
        fate: if offer.source is :last_week(spot) { :shelved(spot) } else { :unbought },
      }
    }
}

// Monday's depot is Sunday's, one night later, with the new week's weather, orders and cyclists.
pub spec fn is_next_monday(sunday: Depot, monday: Depot, plan: Plan) -> Bool {
  hours_later(sunday, hours_a_day) is some(dawn)
    and monday.cash == sunday.cash
    and monday.room == sunday.room
    and monday.air == dawn.air
    and monday.bunches
      == carried_over(sunday.bunches, dawn.bunches, sunday.bunches.size)
        + plan.offers.map(offer => Bunch { offer, ripeness: offer.ripeness, fate: :unbought })
    and monday.hour == 0
    and monday.weather == plan.weather
    and monday.orders == plan.orders
    and monday.opening_worth == sunday.cash + stock(sunday)
    and monday.weeks_left == sunday.weeks_left - 1
}

// Of the bunches before `end`, those that were shelved on Sunday, as they are at dawn.
pub spec fn carried_over(sunday: [Bunch], dawn: [Bunch], end: Int) -> [Bunch] {
  if end <= 0 or end > sunday.size or end > dawn.size { return [] }
  (others, bunch) = (carried_over(sunday, dawn, end - 1), dawn[end - 1])
  :shelved(spot) = sunday[end - 1].fate else return others
  others + [Bunch { ..bunch, offer: Offer { ..bunch.offer, day: 0, source: :last_week(spot) } }]
}

// Between two weeks no bunch appears, vanishes unspoiled, gets greener or is paid for again.
pub spec fn keeps_the_shelves(sunday: Depot, monday: Depot) -> Bool {
  monday.cash == sunday.cash
    and monday.bunches.count(bunch => bunch.fate != :unbought)
      == sunday.bunches.count(bunch => bunch.fate is :shelved(_))
    and every bunch in sunday.bunches {
      if bunch.fate is :shelved(_) {
        any later in monday.bunches { is_kept_as(bunch, later) }
      }
    }
}

pub spec fn is_kept_as(bunch: Bunch, later: Bunch) -> Bool {
  bunch.fate is :shelved(spot)
    and later.offer.source == :last_week(spot)
    and later.offer.cost == bunch.offer.cost
    and later.ripeness >= bunch.ripeness
    and (later.fate == bunch.fate or later.fate == :spoiled)
}

pub spec fn stock(depot: Depot) -> Int {
  depot.bunches.sum(bunch => if bunch.fate is :shelved(_) { bunch.offer.cost } else { 0 })
}

pub spec fn sales(depot: Depot) -> Int {
  depot.bunches.sum(bunch => if bunch.fate is :sold(_, price) { price } else { 0 })
}

// What a bunch has earned. Its cost counts only once it has been sold or has spoiled.
pub spec fn margin(bunch: Bunch) -> Int {
  match bunch.fate {
    :sold(_, price) => price - bunch.offer.cost
    :spoiled => -bunch.offer.cost
    :unbought | :shelved(_) => 0
  }
}

// What one move or one night may do to a bunch.
pub spec fn may_become(before: Bunch, after: Bunch) -> Bool {
  after.offer == before.offer and after.ripeness >= before.ripeness and match before.fate {
    :unbought => after == before or after.fate is :shelved(_)
    :shelved(_) => after.fate != :unbought
    :sold(_, _) | :spoiled => after == before
  }
}

// Over any number of moves and hours, neither time nor a bunch's life runs backward.
pub spec fn may_follow(before: Depot, after: Depot) -> Bool {
  after.hour >= before.hour
    and is_same_week(before, after)
    and after.bunches.size == before.bunches.size
    and every id, bunch in before.bunches {
      later = after.bunches[id]
      later.offer == bunch.offer and later.ripeness >= bunch.ripeness and match bunch.fate {
        :unbought => true
        :shelved(_) => later.fate != :unbought
        :sold(_, _) | :spoiled => later == bunch
      }
    }
}

pub spec fn can_buy(depot: Depot, id: Int, spot: Spot) -> Bool {
  0 <= id < depot.bunches.size
    and depot.bunches[id].fate == :unbought
    and depot.bunches[id].offer.day == depot.hour / hours_a_day
    and depot.bunches[id].offer.cost <= depot.cash
    and every other in depot.bunches { other.fate != :shelved(spot) }
}

pub spec fn has_bought(before: Depot, after: Depot, id: Int, spot: Spot) -> Bool {
  has_one_new_fate(before, after, id, :shelved(spot))
    and after.cash == before.cash - before.bunches[id].offer.cost
}

pub spec fn is_shelved(depot: Depot, id: Int) -> Bool {
  0 <= id < depot.bunches.size and depot.bunches[id].fate is :shelved(_)
}

// If another bunch was at the spot, the two have changed places.
pub spec fn has_moved(before: Depot, after: Depot, id: Int, to: Spot) -> Bool {
  is_shelved(before, id)
    and has_same_setting(before, after)
    and after.room == before.room
    and after.cash == before.cash
    and after.bunches.size == before.bunches.size
    and every other, bunch in before.bunches {
      after.bunches[other]
        == if other == id {
          Bunch { ..bunch, fate: :shelved(to) }
        } else if bunch.fate == :shelved(to) {
          Bunch { ..bunch, fate: before.bunches[id].fate }
        } else {
          bunch
        }
    }
}

pub spec fn can_sell(depot: Depot, id: Int, order: Int) -> Bool {
  is_shelved(depot, id)
    and 0 <= order < depot.orders.size
    and depot.orders[order].due == depot.hour / hours_a_day
    and depot.bunches.count(bunch => bunch.fate is :sold(buyer, _) and buyer == order)
      < depot.orders[order].quantity
    and asks_for(depot.orders[order].shop, stage_at(depot.bunches[id].ripeness))
}

pub spec fn has_sold(before: Depot, after: Depot, id: Int, order: Int) -> Bool {
  0 <= order < before.orders.size
    and has_one_new_fate(before, after, id, :sold(order, before.orders[order].price))
    and after.cash == before.cash + before.orders[order].price
}

// The order has come in, is due on a later day, and wants more than the others set aside for it.
pub spec fn can_set_aside(depot: Depot, id: Int, order: Int) -> Bool {
  is_shelved(depot, id)
    and 0 <= order < depot.orders.size
    and depot.orders[order].posted <= depot.hour / hours_a_day < depot.orders[order].due
    and (depot.bunches[id].set_aside_for == order
      or depot.bunches.count(bunch => bunch.set_aside_for == order) < depot.orders[order].quantity)
}

pub spec fn is_set_aside(depot: Depot, id: Int) -> Bool {
  0 <= id < depot.bunches.size and depot.bunches[id].set_aside_for is not none
}

// One bunch is now set aside for this order, or for none, and nothing else has changed.
pub spec fn has_marked(before: Depot, after: Depot, id: Int, order: Int?) -> Bool {
  0 <= id < before.bunches.size
    and has_same_setting(before, after)
    and after.room == before.room
    and after.cash == before.cash
    and after.bunches.size == before.bunches.size
    and every other, bunch in before.bunches {
      after.bunches[other]
        == if other == id { Bunch { ..bunch, set_aside_for: order } } else { bunch }
    }
}

// The cash, the stock and the earnings are as they were.
pub spec fn has_same_money(before: Depot, after: Depot) -> Bool {
  after.cash == before.cash
    and stock(after) == stock(before)
    and after.bunches.sum(margin) == before.bunches.sum(margin)
}

pub spec fn can_toggle_cover(depot: Depot, spot: Spot) -> Bool {
  depot.room.is_covered(spot) or depot.room.covers_in_use() < cover_count
}

pub spec fn differs_only_in_room(before: Depot, after: Depot) -> Bool {
  has_same_setting(before, after) and after.bunches == before.bunches and after.cash == before.cash
}

// First the gas drifts, and each bunch adds its own. Then each ripens in the new air. Last,
// if a morning has opened, its shops call, and the cash gains what they pay.
pub spec fn is_an_hour_later(before: Depot, after: Depot) -> Bool {
  after.hour == before.hour + 1
    and is_same_week(before, after)
    and after.room == before.room
    and after.cash == before.cash + sales(after) - sales(before)
    and (every spot in 0..spot_count {
      after.air[spot] == drifted(before.air, before.room, spot) + given_off(before.bunches, spot)
    })
    and after.bunches.size == before.bunches.size
    and every id, bunch in before.bunches {
      if bunch.fate is :shelved(spot) {
        has_ripened(bunch, after.bunches[id], after.air[spot], warmth_at(before, spot))
          and has_met_its_fate(bunch, after.bunches[id], before.orders, after.hour)
      } else {
        after.bunches[id] == bunch
      }
    }
}

// The depot when it has been left alone for some hours.
pub spec fn hours_later(depot: Depot, hours: Int) -> Depot? {
  claim if result is some(later) {
    later.hour == depot.hour + max(hours, 0)
      and may_follow(depot, later)
      and is_left_alone(depot, later)
  }

  if hours <= 0 { depot } else { for_laws.an_hour_later(try hours_later(depot, hours - 1)) }
}

pub spec fn has_nothing_set_aside(depot: Depot) -> Bool {
  every bunch in depot.bunches { bunch.set_aside_for is none }
}

// Nothing has been bought, moved or set aside. Shelved fruit may have ripened or spoiled, or gone
// to the very order that it was set aside for.
pub spec fn is_left_alone(before: Depot, after: Depot) -> Bool {
  (if has_nothing_set_aside(before) { after.cash == before.cash })
    and after.room == before.room
    and after.bunches.size == before.bunches.size
    and every id, bunch in before.bunches {
      later = after.bunches[id]
      later.offer == bunch.offer
        and later.ripeness >= bunch.ripeness
        and (later.set_aside_for is none or later.set_aside_for == bunch.set_aside_for)
        and if bunch.fate is :shelved(_) {
          later.fate == bunch.fate
            or later.fate == :spoiled
            or later.fate is :sold(order, _) and bunch.set_aside_for == order
        } else {
          later == bunch
        }
    }
}

// Each night has the weather of the day that it began on.
pub spec fn warmth_at(depot: Depot, spot: Spot) -> Warmth {
  depot.room.warmth_at(spot, depot.weather[depot.hour / hours_a_day])
}

// The gas that's given off at a spot in an hour.
pub spec fn given_off(bunches: [Bunch], spot: Spot) -> Int {
  bunches.sum(bunch => if bunch.fate == :shelved(spot) { stage_at(bunch.ripeness).gas } else { 0 })
}

// A shelved bunch ripens by the gas and the warmth at its own spot, and by nothing else.
spec fn has_ripened(before: Bunch, after: Bunch, gas: Gas, warmth: Warmth) -> Bool {
  after.offer == before.offer
    and after.ripeness == min(before.ripeness + speed(gas, warmth), fully_spoiled)
}

// A shelved bunch stays as it's arranged, unless it spoils or the shop that it's set aside for
// calls.
spec fn has_met_its_fate(before: Bunch, after: Bunch, orders: [Order], hour: Int) -> Bool {
  stage = stage_at(after.ripeness)
  if stage == :spoiled {
    return after.fate == :spoiled and after.set_aside_for is none
  }

  if before.set_aside_for is some(order) and hour == orders[order].due * hours_a_day {
    return after.set_aside_for is none
      and if asks_for(orders[order].shop, stage) {
        after.fate == :sold(order, orders[order].price)
      } else {
        after.fate == before.fate
      }
  }

  after.fate == before.fate and after.set_aside_for == before.set_aside_for
}

// What the day's shops do with a bunch as the morning opens.
pub spec fn was_called_for(before: Bunch, after: Bunch, orders: [Order], day: Int) -> Bool {
  if before.set_aside_for is some(order) and orders[order].due == day {
    is_taken = asks_for(orders[order].shop, stage_at(before.ripeness))
    fate: Fate = if is_taken { :sold(order, orders[order].price) } else { before.fate }
    return after == Bunch { ..before, fate, set_aside_for: none }
  }

  after == before
}

// One bunch has met this fate and isn't set aside, and nothing else has changed but the cash.
spec fn has_one_new_fate(before: Depot, after: Depot, id: Int, fate: Fate) -> Bool {
  0 <= id < before.bunches.size
    and has_same_setting(before, after)
    and after.room == before.room
    and after.bunches.size == before.bunches.size
    and every other, bunch in before.bunches {
      after.bunches[other]
        == if other == id { Bunch { ..bunch, fate, set_aside_for: none } } else { bunch }
    }
}

// These are the parts of a depot that no move by day can change.
spec fn has_same_setting(before: Depot, after: Depot) -> Bool {
  is_same_week(before, after) and after.air == before.air and after.hour == before.hour
}

spec fn is_same_week(before: Depot, after: Depot) -> Bool {
  after.weather == before.weather
    and after.orders == before.orders
    and after.opening_worth == before.opening_worth
    and after.weeks_left == before.weeks_left
}

// Covers are airtight in the depot itself. If two depots are alike on one side of the covers, under
// them or outside them, then an hour later they still are, whatever is on the other side.
pub proof fn covers_keep_bunches_apart(
  one: Depot,
  other: Depot,
  one_later: Depot,
  other_later: Depot,
  is_covered: Bool,
) {
  require are_alike_on_one_side(one, other, is_covered)
  require is_an_hour_later(one, one_later) and is_an_hour_later(other, other_later)

  claim are_alike_on_one_side(one_later, other_later, is_covered)
}

pub spec fn are_alike_on_one_side(one: Depot, other: Depot, is_covered: Bool) -> Bool {
  one.room == other.room
    and one.weather == other.weather
    and one.hour == other.hour
    and one.bunches.size == other.bunches.size
    and every spot in 0..spot_count {
      if one.room.is_covered(spot) == is_covered {
        one.air[spot] == other.air[spot] and every id in 0..one.bunches.size {
          if one.bunches[id].fate == :shelved(spot) or other.bunches[id].fate == :shelved(spot) {
            one.bunches[id] == other.bunches[id]
              and if one.bunches[id].set_aside_for is some(order) {
                one.orders[order] == other.orders[order]
              }
          }
        }
      }
    }
}
