// The page's words for the things in the rules.
import ./rules/depot { Hour, Refusal, hours_a_day, opening_time }
import ./rules/market { Day, Order, Shop, asks_for }
import ./rules/ripening { Gas, Stage }
import ./rules/room { Shelf, Shutter, Spot, column_of, cover_count, shelf_of }

const day_names: List<Text> = [
  "Monday", "Tuesday", "Wednesday", "Thursday", "Friday", "Saturday", "Sunday",
]

const shelf_names: List<Text> = ["Top", "Middle", "Bottom"]

pub fn day(day: Day) -> Text { day_names[day] }

pub fn short_day(day: Day) -> Text { day_names[day].first_bytes(3) }

pub fn time(hour: Hour) -> Text {
  since_midnight = opening_time + hour
  "{day(since_midnight / hours_a_day)} {(since_midnight % hours_a_day).zero_pad(2)}:00"
}

pub fn francs(amount: Int) -> Text { "{amount.with_commas().replace("-", "−")} RWF" }

pub fn shelf(shelf: Shelf) -> Text { shelf_names[shelf] }

pub fn spot(spot: Spot) -> Text { "{shelf(shelf_of(spot))} shelf, spot {column_of(spot) + 1}" }

pub fn shutter(shutter: Shutter) -> Text { "{shelf(shutter.shelf)} {shutter.side.name} shutter" }

pub table gas(gas: Gas) -> Str {
  0..=39    => "no gas to speak of"
  40..=249  => "a little gas"
  250..=599 => "plenty of gas"
  else      => "thick gas"
}

// The stages on a shop's slip.
pub fn stages_for(shop: Shop) -> List<Stage> {
  claim every stage: Stage { result.has(stage) == asks_for(shop, stage) }

  Stage.all.filter(stage => asks_for(shop, stage))
}

pub fn wishes(shop: Shop) -> Text { stages_for(shop).map(stage => stage.name).join(" or ") }

// A shop's name, where there's room for only a word or so.
pub table short_shop(shop: Shop) -> Str {
  :kitchen   => "Kitchen"
  :school    => "School"
  :lodge     => "Lodge"
  :bus       => "Bus"
  :stall     => "Market"
  :kiosk     => "Kiosk"
  :hotel     => "Hotel"
  :wedding   => "Wedding"
  :juice_bar => "Juice bar"
  :bakery    => "Bakery"
  :brewer    => "Brewer"
}

pub fn visit(order: Order) -> Text { "{order.shop.label} on {day(order.due)}" }

pub const this_week_only = "A bunch can be set aside only for this week's orders."

pub fn refusal(refusal: Refusal) -> Text {
  match refusal {
    :not_on_offer => "That bunch isn't for sale."
    :too_dear(cost) => "That bunch costs {francs(cost)}, and you don't have enough."
    :spot_taken => "That spot is taken. Choose an empty one."
    :not_on_a_shelf => "Put the bunch on a shelf first."
    :not_due(due) => "That order is collected on {day(due)}."
    :no_such_order => "There's no such order."
    :order_full => "That order is already filled."
    :not_due_later => "A bunch can be set aside only for a later day."
    :enough_set_aside(shop, quantity) => "{shop.label} wants only {quantity.with_noun("bunch", "bunches")}, and you've set that many aside."
    :not_set_aside => "That bunch isn't set aside."
    :wrong_stage(shop, stage) =>
      "{shop.label} takes only {wishes(shop)} fruit, and that bunch is {stage.name}."
    :no_spare_cover => "All {cover_count} covers are in use. Take one off first."
    :week_over => "The week is over."
  }
}
