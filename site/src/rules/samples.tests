// Small depots for tests, made by hand.
import ./depot { Depot }
import ./market { Offer, Order, OtherWeeks, Plan }
import ./ripening { Ripeness }
import ./room { Spot }

pub fn shelved(spot: Spot, ripeness: Ripeness) -> Offer {
  Offer { day: 0, source: :last_week(spot), cost: 0, ripeness }
}

// The week is cloudy throughout, so the shelves are at 25, 22 and 19 degrees.
pub fn depot_with(
  offers: List<Offer>,
  orders: List<Order> = [],
  weeks_left: OtherWeeks = 0,
) -> Depot {
  Depot(Plan { weather: [:cloudy; 7], offers, orders }, weeks_left: weeks_left)
}
