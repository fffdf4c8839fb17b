// The world outside the depot: the days of the week, who brings fruit, and who wants it.
import ./ripening { Ripeness, Stage }
import ./room { Spot, Weather }

pub const day_count = 7
pub const last_day = day_count - 1

// Monday is day 0.
pub type Day = Int where 0 <= it <= last_day

// Next week's weather, and the orders that its Monday would bring, are known from Friday.
pub const preview_day = 4

pub const weeks_a_season = 4

// How many of a season's weeks come before a given one, or after it.
pub type OtherWeeks = Int where 0 <= it < weeks_a_season

pub type Francs = Size

pub table Rider | label: Str | village: Str {
  claudine      | "Claudine" | "Rwamagana"
  eric          | "Eric"     | "Kayonza"
  gasana        | "Gasana"   | "Ngoma"
  ineza         | "Ineza"    | "Gicumbi"
  mugisha       | "Mugisha"  | "Rulindo"
  uwase         | "Uwase"    | "Kamonyi"
}

// Even a season's first week has some from `last_week`, since a batch needs a ripe one to start it.
pub type Source = last_week(Spot) | bicycle(Rider)

// A bunch that can be bought, on one morning only.
pub data Offer { day: Day, source: Source, cost: Francs, ripeness: Ripeness }

// `price` is about what the shop pays for a bunch. Each order's own price is set by the planner.
pub table Shop | label: Str            | purpose: Str               | price: Francs {
  kitchen      | "Mama Keza's Kitchen" | "for the cooking pot"      | 5000
  school       | "Remera School"       | "for the children's lunch" | 5000
  lodge        | "Lake Kivu Lodge"     | "to be ready next week"    | 7500
  bus          | "Huye Night Bus"      | "to ripen on the road"     | 8000
  stall        | "Kimironko Market"    | "for the front stall"      | 5500
  kiosk        | "Nyamirambo Kiosk"    | "to sell one by one"       | 8500
  hotel        | "Hotel Umucyo"        | "for the breakfast table"  | 9500
  wedding      | "Gasabo Wedding"      | "for three hundred guests" | 10_000
  juice_bar    | "Kiyovu Juice Bar"    | "for the blender"          | 6000
  bakery       | "Kacyiru Bakery"      | "for banana bread"         | 9000
  brewer       | "Kalisa the Brewer"   | "for banana beer"          | 2500
}

pub table asks_for(shop: Shop, stage: Stage) -> Bool {
  :kitchen or :school or :lodge | :green              => true
  :bus                          | :turning            => true
  :stall                        | :turning or :yellow => true
  :kiosk or :hotel or :wedding  | :yellow             => true
  :juice_bar                    | :yellow or :spotted => true
  :bakery or :brewer            | :spotted            => true
  _                             | _                   => false
}

// The same again, by stage, so that a slip in one row of the table can't pass.
claim every shop: Shop {
  asks_for(shop, :green) == (shop is :kitchen | :school | :lodge)
    and asks_for(shop, :turning) == (shop is :bus | :stall)
    and asks_for(shop, :yellow) == (shop is :stall | :kiosk | :hotel | :wedding | :juice_bar)
    and asks_for(shop, :spotted) == (shop is :juice_bar | :bakery | :brewer)
}

claim every shop: Shop { not asks_for(shop, :spoiled) }

// An order is heard of on the day that it's `posted`. Its shop calls on the day that it's `due`.
pub data Order { shop: Shop, posted: Day, due: Day, quantity: Size, price: Francs }

// All that will come to the depot in one week.
pub data Plan { weather: [Weather; day_count], offers: List<Offer>, orders: List<Order> }
