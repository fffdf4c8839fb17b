// The depot during one week. Every change to a bunch or to the cash goes through a method here.
import ./air { Air }
import ./laws
import ./market { Day, Francs, Offer, Order, OtherWeeks, Plan, asks_for, last_day }
import ./ripening { Ripeness, Stage, Warmth, fully_spoiled, stage_at }
import ./room { Room, Shutter, Spot, Weather, has_cover_toggled, has_shutter_toggled, spot_count }

pub const opening_cash = 25_000
pub const hours_a_day = 24

// Hours are counted from opening time on Monday. A week's last moves are made at `last_hour`, on
// Sunday, and the hours after that are Sunday night's.
pub const opening_time = 8
pub const last_hour = last_day * hours_a_day
pub const hours_a_week = last_hour + hours_a_day
pub type Hour = Int where 0 <= it <= hours_a_week

const hours_a_season = market.weeks_a_season * hours_a_week
const most_gas_an_hour = spot_count * Stage.yellow.gas

// `order` is a position in the week's orders.
pub type Fate = unbought | shelved(Spot) | sold(order: Int, price: Francs) | spoiled

// `set_aside_for` is the one order, if any, whose shop is to collect the bunch.
pub data Bunch { offer: Offer, ripeness: Ripeness, fate: Fate, set_aside_for: Int? = none }

pub fn Bunch.stage(self) -> Stage { stage_at(@ripeness) }

pub fn Bunch.spot(self) -> Spot? {
  if @fate is :shelved(spot) { spot } else { none }
}

pub fn Bunch.is_sold_to(self, order: Int) -> Bool { @fate is :sold(buyer, _) and buyer == order }

pub fn Bunch.paid(self) -> Francs {
  if @fate == :unbought { 0 } else { @offer.cost }
}

pub fn Bunch.fetched(self) -> Francs {
  if @fate is :sold(_, price) { price } else { 0 }
}

// What a bunch has done to the cash. Unlike its margin, this counts its cost as soon as it's
// bought.
spec fn Bunch.cash_flow(self) -> Int { @fetched() - @paid() }

pub type Refusal =
  | not_on_offer
  | too_dear(cost: Francs)
  | spot_taken
  | not_on_a_shelf
  | not_due(day: Day)
  | no_such_order
  | order_full
  | not_due_later
  | enough_set_aside(shop: market.Shop, quantity: Size)
  | not_set_aside
  | wrong_stage(shop: market.Shop, stage: Stage)
  | no_spare_cover
  | week_over

// A bunch is known by its position in `bunches`, which holds those that the week opened with, and
// then all that its cyclists offer.
pub type Depot {
  pub readonly weather: [Weather; market.day_count],
  pub readonly orders: List<Order>,
  pub readonly bunches: List<Bunch>,
  pub readonly room: Room,
  pub readonly air: Air,
  pub readonly hour: Hour,
  pub readonly cash: Francs,
  // The cash and the cost of the stock that this week took over.
  pub readonly opening_worth: Int,
  pub readonly weeks_left: OtherWeeks,
}
  // No night follows a season's last Sunday.
  claim if @weeks_left == 0 { @hour <= last_hour }
  // A bunch's life runs one way, whatever is done to the depot.
  claim every method {
    @bunches.size == (old @bunches).size
      and every id in 0..@bunches.size { laws.may_become((old @bunches)[id], @bunches[id]) }
  }
  // Only time ripens a bunch, and time never runs backward.
  claim every method {
    @hour > old @hour
      or @hour == old @hour
        and every id in 0..@bunches.size { @bunches[id].ripeness == (old @bunches)[id].ripeness }
  }
  claim every method { @orders == old @orders and @weather == old @weather }
  claim every method {
    @opening_worth == old @opening_worth and @weeks_left == old @weeks_left
  }
  // Nothing that the player does by day moves the clock or the gas.
  claim every method except [pass_hour, pass_day] { @hour == old @hour and @air == old @air }
  // Only the player moves a cover or a shutter.
  claim every method except [toggle_cover, toggle_shutter] { @room == old @room }
  claim every bunch in @bunches {
    if bunch.fate == :spoiled { bunch.stage() == :spoiled }
  }
  // A buyer gets only the stages that they asked for, at their price, and no more than they
  // ordered.
  claim every bunch in @bunches {
    if bunch.fate is :sold(order, price) {
      0 <= order < @orders.size
        and asks_for(@orders[order].shop, stage_at(bunch.ripeness))
        and price == @orders[order].price
    }
  }
  claim every order in 0..@orders.size {
    @bunches.count(bunch => bunch.is_sold_to(order)) <= @orders[order].quantity
  }
  // No bunch is sold before its order's morning. Only a shelved one is set aside, and only until
  // then.
  claim every bunch in @bunches {
    if bunch.fate is :sold(order, _) { @orders[order].due * hours_a_day <= @hour }
  }
  claim every bunch in @bunches {
    if bunch.set_aside_for is some(order) {
      bunch.fate is :shelved(_)
        and 0 <= order < @orders.size
        and @hour < @orders[order].due * hours_a_day
    }
  }
  // No order has more set aside than its quantity.
  claim every order in 0..@orders.size {
    @bunches.count(bunch => bunch.set_aside_for == order) <= @orders[order].quantity
  }
  // Only the player sets a bunch aside.
  claim every method except [set_aside] {
    every id, bunch in old @bunches {
      @bunches[id].set_aside_for is none or @bunches[id].set_aside_for == bunch.set_aside_for
    }
  }
  // Each bunch is paid for once at most, and brings in money once at most.
  claim @cash == @opening_worth + @bunches.sum(bunch => bunch.cash_flow())
  // There's never more gas than a room full of yellow bunches would have given off.
  claim @air.sum() <= (hours_a_season - (@weeks_left + 1) * hours_a_week + @hour) * most_gas_an_hour
  // Two bunches never share a spot.
  claim every later in 0..@bunches.size {
    every earlier in 0..later {
      @bunches[later].spot() is none or @bunches[later].spot() != @bunches[earlier].spot()
    }
  }

// A season's first Monday. Later ones come from `next_week`.
pub fn Depot.new(plan: Plan, weeks_left: OtherWeeks = 0) -> Depot {
  claim laws.is_opening(result, plan) and result.weeks_left == weeks_left

  var depot = Depot {
    weather: plan.weather,
    orders: plan.orders,
    bunches: plan.offers.map(unbought),
    room: Room(),
    air: air.clean,
    hour: 0,
    cash: opening_cash,
    opening_worth: opening_cash,
    weeks_left,
  }

  for id, offer in plan.offers {
    if offer.source is :last_week(spot) {
      depot.buy(id, spot) catch _ { panic("last week's bunches don't fit on the shelves") }
    }
  }

  depot
}

fn unbought(offer: Offer) -> Bunch { Bunch { offer, ripeness: offer.ripeness, fate: :unbought } }

// The Monday after this Sunday. The night between belongs to the new week, so that takes over every
// bunch that's shelved now, even one that spoils before morning.
pub fn Depot.next_week(self, plan: Plan) -> Depot {
  require @hour == last_hour and @weeks_left > 0
  claim laws.is_next_monday(self, result, plan)
  claim laws.keeps_the_shelves(self, result)
  claim laws.has_nothing_set_aside(result)

  var dawn = copy self
  dawn.pass_day()
  kept = carry_over(self, dawn)
  prove kept.count(bunch => bunch.fate != :unbought) == kept.size
  prove plan.offers.map(unbought).count(bunch => bunch.fate != :unbought) == 0
  Depot {
    ..dawn,
    weather: plan.weather,
    orders: plan.orders,
    bunches: kept + plan.offers.map(unbought),
    hour: 0,
    opening_worth: @cash + @stock(),
    weeks_left: @weeks_left - 1,
  }
}

// The bunches that were shelved on Sunday, as they are at dawn.
fn carry_over(sunday: Depot, dawn: Depot) -> List<Bunch> {
  proved require laws.is_left_alone(sunday, dawn) and laws.has_nothing_set_aside(sunday)
  claim every bunch in result { bunch.set_aside_for is none }
  claim result == laws.carried_over(sunday.bunches, dawn.bunches, sunday.bunches.size)
  claim result.size == sunday.bunches.count(bunch => bunch.fate is :shelved(_))
  claim result.sum(bunch => bunch.cash_flow()) == -laws.stock(sunday)
  claim every bunch in result {
    bunch.fate is :shelved(_) or bunch.fate == :spoiled and bunch.stage() == :spoiled
  }

  claim every bunch in sunday.bunches {
    if bunch.fate is :shelved(_) {
      any later in result { laws.is_kept_as(bunch, later) }
    }
  }

  claim every later in 0..result.size {
    every earlier in 0..later {
      result[later].spot() is none or result[later].spot() != result[earlier].spot()
    }
  }

  var kept = List<Bunch>()
  for id, bunch in dawn.bunches {
    invariant kept.sum(done => done.cash_flow())
      == -sunday.bunches[..id].sum(done => if done.fate is :shelved(_) {
        done.offer.cost
      } else {
        0
      })

    invariant every done in kept {
      every rest in id..dawn.bunches.size {
        done.spot() is none or done.spot() != dawn.bunches[rest].spot()
      }
    }

    if sunday.bunches[id].fate is :shelved(spot) {
      kept.push(Bunch { ..bunch, offer: Offer { ..bunch.offer, day: 0, source: :last_week(spot) } })
    }
  }

  kept
}

// This is 7 once Sunday night has passed.
pub fn Depot.day(self) -> Int { @hour / hours_a_day }

// How long it is until next Monday, or until the season ends if that's sooner.
pub fn Depot.hours_left(self) -> Int {
  (if @weeks_left == 0 { last_hour } else { hours_a_week }) - @hour
}

// What the fruit on the shelves cost.
pub fn Depot.stock(self) -> Francs {
  @bunches.sum(bunch => if bunch.fate is :shelved(_) { bunch.offer.cost } else { 0 })
}

pub fn Depot.warmth_at(self, spot: Spot) -> Warmth {
  require @hour < hours_a_week
  claim result == laws.warmth_at(self, spot)

  @room.warmth_at(spot, @weather[@day()])
}

// The bunch that's at a spot.
pub fn Depot.id_at(self, spot: Spot) -> Int? {
  claim every id, bunch in @bunches { (result == id) == (bunch.fate == :shelved(spot)) }

  @bunches.find_where(bunch => bunch.fate == :shelved(spot))
}

pub fn Depot.sold_to(self, order: Int) -> Size { @bunches.count(bunch => bunch.is_sold_to(order)) }

pub fn Depot.count_set_aside(self, order: Int) -> Size {
  @bunches.count(bunch => bunch.set_aside_for == order)
}

pub fn Depot.buy(edit self, id: Int, spot: Spot) {
  claim succeeds == laws.can_buy(old self, id, spot)
  claim if fails { identical(self, old self) } else { laws.has_bought(old self, self, id, spot) }

  bunch = @bunches.get(id) else fail Refusal.not_on_offer
  if bunch.fate != :unbought or bunch.offer.day != @day() { fail Refusal.not_on_offer }
  if @id_at(spot) is not none { fail Refusal.spot_taken }
  if bunch.offer.cost > @cash { fail Refusal.too_dear(bunch.offer.cost) }

  @cash -= bunch.offer.cost
  @bunches[id].fate = :shelved(spot)
}

pub fn Depot.move(edit self, id: Int, to: Spot) {
  claim succeeds == laws.is_shelved(old self, id)
  claim if fails { identical(self, old self) } else { laws.has_moved(old self, self, id, to) }

  from = @bunches.get(id)?.spot() else fail Refusal.not_on_a_shelf
  if @id_at(to) is some(other) { @bunches[other].fate = :shelved(from) }
  @bunches[id].fate = :shelved(to)
}

pub fn Depot.sell(edit self, id: Int, order: Int) {
  claim succeeds == laws.can_sell(old self, id, order)
  claim if fails { identical(self, old self) } else { laws.has_sold(old self, self, id, order) }

  wanted = @orders.get(order) else fail Refusal.no_such_order
  bunch = @bunches.get(id) else fail Refusal.not_on_a_shelf
  if bunch.spot() is none { fail Refusal.not_on_a_shelf }
  if wanted.due != @day() { fail Refusal.not_due(wanted.due) }
  if @sold_to(order) >= wanted.quantity { fail Refusal.order_full }
  if not asks_for(wanted.shop, bunch.stage()) {
    fail Refusal.wrong_stage(wanted.shop, bunch.stage())
  }

  @cash = Francs.of(Int(@cash) + wanted.price) else cash_overflows()
  @bunches[id].fate = :sold(order, wanted.price)
  @bunches[id].set_aside_for = none
}

// Any stage will do, since the bunch has yet to ripen.
pub fn Depot.set_aside(edit self, id: Int, order: Int) {
  claim succeeds == laws.can_set_aside(old self, id, order)
  claim if fails { identical(self, old self) } else { laws.has_marked(old self, self, id, order) }
  claim laws.has_same_money(old self, self)

  wanted = @orders.get(order) else fail Refusal.no_such_order
  bunch = @bunches.get(id) else fail Refusal.not_on_a_shelf
  if bunch.spot() is none { fail Refusal.not_on_a_shelf }
  if wanted.posted > @day() { fail Refusal.no_such_order }
  if wanted.due <= @day() { fail Refusal.not_due_later }
  if bunch.set_aside_for != order and @count_set_aside(order) >= wanted.quantity {
    fail Refusal.enough_set_aside(wanted.shop, wanted.quantity)
  }

  @bunches[id].set_aside_for = order
}

pub fn Depot.release(edit self, id: Int) {
  claim succeeds == laws.is_set_aside(old self, id)
  claim if fails { identical(self, old self) } else { laws.has_marked(old self, self, id, none) }
  claim laws.has_same_money(old self, self)

  if @bunches.get(id)?.set_aside_for is none { fail Refusal.not_set_aside }
  @bunches[id].set_aside_for = none
}

// This is the one panic that a move or a night is allowed, and it takes prices that the planner
// never sets.
pub fn cash_overflows() -> never { panic("the cash has overflowed") }

pub fn Depot.toggle_cover(edit self, spot: Spot) {
  claim succeeds == laws.can_toggle_cover(old self, spot)
  claim if fails { identical(self, old self) } else { has_cover_toggled(old @room, @room, spot) }
  claim laws.differs_only_in_room(old self, self)

  if not @room.toggle_cover(spot) { fail Refusal.no_spare_cover }
}

pub fn Depot.toggle_shutter(edit self, shutter: Shutter) {
  claim has_shutter_toggled(old @room, @room, shutter)
  claim laws.differs_only_in_room(old self, self)

  @room.toggle_shutter(shutter)
}

pub fn Depot.pass_hour(edit self) {
  require @hours_left() > 0
  claim never panics except [cash_overflows]
  claim laws.is_an_hour_later(old self, self)

  weather = @weather[@day()]
  @air = next_air(@air, @room, @bunches)
  @bunches = @bunches.map(bunch => ripened(bunch, @air, @room, weather))
  @hour += 1
  if @hour % hours_a_day == 0 {
    collect(edit @bunches, edit @cash, @orders, @hour / hours_a_day)
  }
}

// The day's shops call for what's set aside for them, and leave any that's at the wrong stage.
fn collect(edit bunches: List<Bunch>, edit cash: Francs, orders: [Order], day: Int) {
  proved require every bunch in bunches {
    if bunch.set_aside_for is some(order) { bunch.fate is :shelved(_) and 0 <= order < orders.size }
  }

  claim never panics except [cash_overflows]
  claim bunches.size == (old bunches).size
    and every id, bunch in old bunches { laws.was_called_for(bunch, bunches[id], orders, day) }

  claim cash - bunches.sum(bunch => bunch.cash_flow())
    == old cash - (old bunches).sum(bunch => bunch.cash_flow())

  for edit bunch in bunches {
    order = bunch.set_aside_for else continue
    wanted = orders[order]
    if wanted.due != day { continue }
    bunch.set_aside_for = none
    if asks_for(wanted.shop, bunch.stage()) {
      cash = Francs.of(Int(cash) + wanted.price) else cash_overflows()
      bunch.fate = :sold(order, wanted.price)
    }
  }
}

fn next_air(before: Air, room: Room, bunches: [Bunch]) -> Air {
  // These bounds keep the gas far from overflowing.
  proved require before.sum() <= hours_a_season * most_gas_an_hour
  proved require every spot in 0..spot_count { laws.given_off(bunches, spot) <= Stage.yellow.gas }
  claim never panics
  claim result.sum() <= before.sum() + most_gas_an_hour
  claim every spot in 0..spot_count {
    result[spot] == air.drifted(before, room, spot) + laws.given_off(bunches, spot)
  }

  proof air.drifting_never_makes_gas(before, room)
  prove every spot in 0..spot_count { air.drifted(before, room, spot) <= before.sum() }
  var after = air.clean
  for spot in 0..spot_count {
    // Without this, the proof takes a long search.
    invariant every done in 0..spot { after[done] == air.drifted(before, room, done) }

    after[spot] = air.drifted(before, room, spot)
  }

  for id, bunch in bunches {
    invariant every spot in 0..spot_count {
      after[spot] == air.drifted(before, room, spot) + laws.given_off(bunches[..id], spot)
    }

    if bunch.fate is :shelved(spot) {
      prove laws.given_off(bunches[..id + 1], spot) <= laws.given_off(bunches, spot)
      after[spot] += bunch.stage().gas
    }
  }

  prove every end in 0..=spot_count {
    after[..end].sum() <= air.drifted_total(before, room, end) + end * Stage.yellow.gas
  }

  after
}

fn ripened(bunch: Bunch, gas: Air, room: Room, weather: Weather) -> Bunch {
  spot = bunch.spot() else return bunch
  ripeness = ripening.after_an_hour(bunch.ripeness, gas[spot], room.warmth_at(spot, weather))
  if ripeness < fully_spoiled { return Bunch { ..bunch, ripeness } }
  Bunch { ..bunch, ripeness, fate: :spoiled, set_aside_for: none }
}

pub fn Depot.pass_day(edit self) {
  require @hours_left() >= hours_a_day
  claim never panics except [cash_overflows]
  claim laws.hours_later(old self, hours_a_day) == self

  for passed in 0..hours_a_day {
    invariant laws.hours_later(old self, passed) == self

    @pass_hour()
  }
}
