// Makes up a week from its number and its place in the season. Saved games are replayed against
// these plans, so a change here changes the seasons that people are in the middle of.
import random { Rng }
import ./market { Day, Offer, Order, OtherWeeks, Plan, Rider, Shop, day_count }
import ./room { Weather }

// Nobody rides on Saturday, which is umuganda, the morning of community work, or on Sunday.
pub const riding_days = 5

const riders_a_day = 3

// The outline of an order, for one of these shops. It may be for one bunch more than `least`, and
// the wedding's and the lodge's also grow with the season.
data Outline { posted: Day, due: Day, least: Size, shops: List<Shop> }

// A shop that takes nothing greener than yellow gives two days' notice or more, so that there's
// time to bring the fruit on. The brewer is the exception, and comes unannounced for what's left
// over.
const outlines: List<Outline> = [
  Outline { posted: 0, due: 0, least: 1, shops: [:kitchen, :school] },
  Outline { posted: 0, due: 1, least: 2, shops: [:bus, :stall] },
  Outline { posted: 0, due: 2, least: 2, shops: [:hotel, :kiosk] },
  Outline { posted: 0, due: 3, least: 1, shops: [:bakery, :juice_bar] },
  Outline { posted: 2, due: 2, least: 2, shops: [:brewer] },
  Outline { posted: 2, due: 3, least: 1, shops: [:bus, :stall, :school] },
  Outline { posted: 1, due: 4, least: 2, shops: [:hotel, :kiosk, :juice_bar] },
  Outline { posted: 4, due: 4, least: 1, shops: [:kitchen, :stall, :bus] },
  Outline { posted: 2, due: 5, least: 4, shops: [:wedding] },
  Outline { posted: 4, due: 5, least: 1, shops: [:bus, :kitchen] },
  Outline { posted: 3, due: 6, least: 2, shops: [:lodge] },
  Outline { posted: 3, due: 6, least: 2, shops: [:bakery, :juice_bar, :hotel] },
  Outline { posted: 6, due: 6, least: 3, shops: [:brewer] },
]

const free_bunches: List<Offer> = [
  Offer { day: 0, source: :last_week(7), cost: 0, ripeness: 2100 },
  Offer { day: 0, source: :last_week(8), cost: 0, ripeness: 600 },
  Offer { day: 0, source: :last_week(4), cost: 0, ripeness: 1300 },
  Offer { day: 0, source: :last_week(17), cost: 0, ripeness: 300 },
]

pub fn plan_week(number: Int, weeks_before: OtherWeeks = 0) -> Plan {
  var rng = random.new(number)
  var plan = Plan { weather: [:sunny; day_count], offers: [], orders: [] }
  if weeks_before == 0 { plan.offers = free_bunches }

  // Monday is always sunny.
  for day in 1..day_count { plan.weather[day] = Weather.all[rng.below(Weather.all.size)] }
  for outline in outlines { plan.orders.push(fill_in(outline, weeks_before, edit rng)) }
  for day in 0..riding_days {
    for rider in rng.sample(Rider.all, riders_a_day) {
      plan.offers.append(load_bicycle(rider, day, edit rng))
    }
  }

  plan
}

fn fill_in(outline: Outline, weeks_before: OtherWeeks, edit rng: Rng) -> Order {
  shop = outline.shops[rng.below(outline.shops.size)]
  extra = if shop is :wedding | :lodge { weeks_before } else { 0 }
  Order {
    shop,
    posted: outline.posted,
    due: outline.due,
    quantity: outline.least + rng.below(2) + extra,
    price: shop.price + 500 * rng.between(-1, 1),
  }
}

// A rider asks the same for each bunch on the bicycle.
fn load_bicycle(rider: Rider, day: Day, edit rng: Rng) -> List<Offer> {
  cost = 100 * rng.between(30, 42)
  List.filled_by(rng.between(2, 3), _ => {
    Offer { day, source: :bicycle(rider), cost, ripeness: 50 * rng.between(2, 14) }
  })
}
