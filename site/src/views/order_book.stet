// The orders that have come in and are due today or later, by their day. One that's filled stays
// until the day is over.
import icons { Icon }
import ../game
import ../hand
import ../rules/market { Day, Order, Plan, asks_for, day_count, last_day }
import ../rules/outlook
import ../rules/tallies { Tally }
import ../words
import ./forecast { Forecast }

fn orders_due(day: Day) -> List<Int> {
  var found = List<Int>()
  for index, order in game.depot.orders {
    if order.due == day and order.posted <= game.depot.day() { found.push(index) }
  }

  found
}

fn heading(day: Day) -> Text {
  match day - game.depot.day() {
    0 => "Today"
    1 => "Tomorrow"
    else => words.day(day)
  }
}

pub view OrderBook() {
  <aside aria-label="Orders">
    for day in game.depot.day()..=last_day {
      due = orders_due(day)
      if due.is_empty() { continue }
      <h2>
        {heading(day)}
        if day <= game.depot.day() + 1 { <small>" {words.day(day)}"</small> }
      </h2>
      for index in due { <Slip index={index}/> }
    }
    if game.next_week is some(plan) { <NextWeek plan={plan}/> }
  </aside>
}

// Next week's weather, and the orders that its Monday would bring.
view NextWeek(plan: Plan) {
  <section id="next-week">
    <h2>"Next week"</h2>
    <Forecast days={plan.weather} aria-label="Next week's weather"/>
    <p class="note">{words.this_week_only}</p>
    for day in 0..day_count {
      due = plan.orders.filter(order => order.posted == 0 and order.due == day)
      if due.is_empty() { continue }
      <p class="day">{words.day(day)}</p>
      for order in due key order.shop {
        <article><Terms tally={tallies.of_next_week(game.mornings, order)}/></article>
      }
    }
  </section>
}

view Slip(index: Int) {
  live tally = tallies.of_this_week(game.mornings, index)
  live order = @tally.order
  live takes_held = hand.shelved_bunch is some(bunch) and asks_for(@order.shop, bunch.stage())

  <article id="order-{index}" class.keen={@tally.standing == :open and @takes_held}>
    <Terms tally={@tally}/>
    match @tally.standing {
      :later => <SetAsideButton index={index} order={@order}/>
      :open => <SellButton index={index} order={@order}/>
      :filled => <span class="stamp"><Icon name={icons.check}/>"Filled"</span>
    }
  </article>
}

// It sells the shelved bunch that's in hand, and otherwise finds one on the shelves.
view SellButton(index: Int, order: Order) {
  live is_one_in_hand = hand.shelved_bunch is not none

  <button
    class="sell"
    aria-label="Sell to {order.shop.label}"
    disabled={not @is_one_in_hand and outlook.fitting(game.depot, order.shop).is_empty()}
    on.click={if @is_one_in_hand { hand.give_to(index) } else { hand.sell_one_to(index) }}
  >
    if @is_one_in_hand { "Sell this" } else { "Sell one" }
  </button>
}

// On the slip that the bunch in hand is already set aside for, this releases it.
view SetAsideButton(index: Int, order: Order) {
  live is_release = hand.bunch?.set_aside_for == index
  live whom = words.visit(order)

  // The button is disabled once the hand is empty, so the keys go on from the bunch.
  fn press(is_by_key: Bool) {
    spot = hand.bunch?.spot()
    if @is_release { hand.release() } else { hand.give_to(index) }
    if is_by_key and hand.bunch is none and spot is some(at) { Window.focus("spot-{at}") }
  }

  <button
    class="set-aside"
    aria-label={if @is_release { "Release from {@whom}" } else { "Set aside for {@whom}" }}
    disabled={hand.bunch is none}
    on.click={press(event.click_count == 0)}
  >
    if @is_release { "Release" } else { "Set aside" }
  </button>
}

view Terms(tally: Tally) {
  live order = tally.order

  <div>
    <h3>{@order.shop.label}<small>" {@order.shop.purpose}"</small></h3>
    <p class="wish">
      <b>"{@order.quantity} "</b>
      for position, stage in words.stages_for(@order.shop) key stage {
        if position > 0 { " or " }
        <span class="stage {stage.name}">{stage.name}</span>
      }
      " at {words.francs(@order.price)}"
    </p>
    <p class="progress" class.enough={tally.is_enough()}>
      if tally.astray > 0 {
        "{tally.set_aside} set aside ({tally.astray} not on course), "
      } else if tally.set_aside > 0 {
        "{tally.set_aside} set aside, "
      }
      {progress(tally)}
    </p>
  </div>
}

fn progress(tally: Tally) -> Text {
  match tally.standing {
    :later => "{tally.ready} on course to be ready"
    :open => "{tally.sold} sold, {tally.ready} ready on the shelves"
    :filled => "{tally.sold} sold"
  }
}
