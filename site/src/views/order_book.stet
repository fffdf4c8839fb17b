// The orders that have come in and haven't yet been collected, by the day that they're due.
import icons { Icon }
import ../game
import ../hand
import ../rules/market { Day, Order, Plan, asks_for, day_count, last_day }
import ../rules/outlook
import ../rules/ripening { Stage }
import ../words
import ./forecast { Forecast }

// The stage of the bunch in hand, unless that's still on its bicycle.
live stage_to_sell: Stage? = if hand.bunch_id is some(id)
    and game.depot.bunches[id].fate != :unbought {
  game.depot.bunches[id].stage()
} else {
  none
}

fn orders_due(day: Day) -> List<Int> {
  var found = List<Int>()
  for index, order in game.depot.orders {
    if order.due == day and order.posted <= game.depot.day() { found.push(index) }
  }

  found
}

fn heading(day: Day) -> Text {
  match day - game.depot.day() {
    0 => "Today"
    1 => "Tomorrow"
    else => words.day(day)
  }
}

pub view OrderBook() {
  <aside aria-label="Orders">
    for day in game.depot.day()..=last_day {
      due = orders_due(day)
      if due.is_empty() { continue }
      <h2>
        {heading(day)}
        if day <= game.depot.day() + 1 { <small>" {words.day(day)}"</small> }
      </h2>
      for index in due { <Slip index={index} order={game.depot.orders[index]}/> }
    }
    if game.next_week is some(plan) { <NextWeek plan={plan}/> }
  </aside>
}

// Next week's weather, and the orders that its Monday would bring.
view NextWeek(plan: Plan) {
  <section id="next-week">
    <h2>"Next week"</h2>
    <Forecast days={plan.weather} aria-label="Next week's weather"/>
    <p class="note">{words.this_week_only}</p>
    for day in 0..day_count {
      due = plan.orders.filter(order => order.posted == 0 and order.due == day)
      if due.is_empty() { continue }
      <p class="day">{words.day(day)}</p>
      for order in due key order.shop {
        <article>
          <Terms
            order={order}
            wanted={order.quantity}
            days_away={day_count + day - game.depot.day()}
          />
        </article>
      }
    }
  </section>
}

view Slip(index: Int, order: Order) {
  live days_away = order.due - game.depot.day()
  live wanted = order.quantity - game.depot.sold_to(index)
  live to_collect = game.mornings[@days_away].sold_to(index) - game.depot.sold_to(index)
  live is_open = @days_away == 0 and @wanted > 0
  live takes_held = @stage_to_sell is some(stage) and asks_for(order.shop, stage)

  <article id="order-{index}" class.keen={@is_open and @takes_held}>
    <Terms
      order={order}
      wanted={@wanted}
      days_away={@days_away}
      set_aside={game.depot.count_set_aside(index)}
      to_collect={@to_collect}
    />
    if @is_open {
      <button
        class="sell"
        aria-label="Sell to {order.shop.label}"
        disabled={outlook.fitting(game.depot, order.shop).is_empty() and @stage_to_sell is none}
        on.click={
          if @stage_to_sell is none { hand.sell_one_to(index) } else { hand.sell_to(index) }
        }
      >
        if @stage_to_sell is none { "Sell one" } else { "Sell this" }
      </button>
    } else if @days_away > 0 {
      <SetAsideButton index={index} order={order}/>
    } else if @wanted == 0 {
      <span class="stamp"><Icon name={icons.check}/>"Filled"</span>
    }
  </article>
}

// On the slip that the bunch in hand is already set aside for, this releases it.
view SetAsideButton(index: Int, order: Order) {
  live bunch = hand.bunch_id.map(id => game.depot.bunches[id])
  live is_release = @bunch?.set_aside_for == index
  live whom = words.visit(order)

  // The button is disabled once the hand is empty, so the keys go on from the bunch.
  fn press(is_by_key: Bool) {
    spot = @bunch?.spot()
    if @is_release { hand.release() } else { hand.set_aside_for(index) }
    if is_by_key and hand.bunch_id is none and spot is some(at) { Window.focus("spot-{at}") }
  }

  <button
    class="set-aside"
    aria-label={if @is_release { "Release from {@whom}" } else { "Set aside for {@whom}" }}
    disabled={@bunch is none}
    on.click={press(event.click_count == 0)}
  >
    if @is_release { "Release" } else { "Set aside" }
  </button>
}

// `to_collect` counts those of the bunches set aside that the shop is going to take.
view Terms(order: Order, wanted: Int, days_away: Int, set_aside: Int = 0, to_collect: Int = 0) {
  live ready = to_collect + outlook.count_fitting(game.depot, game.mornings[days_away], order.shop)
  live astray = set_aside - to_collect

  <div>
    <h3>{order.shop.label}<small>" {order.shop.purpose}"</small></h3>
    <p class="wish">
      <b>"{order.quantity} "</b>
      for position, stage in words.stages_for(order.shop) key stage {
        if position > 0 { " or " }
        <span class="stage {stage.name}">{stage.name}</span>
      }
      " at {words.francs(order.price)}"
    </p>
    <p class="progress" class.enough={@ready >= wanted and @astray == 0}>
      if @astray > 0 {
        "{set_aside} set aside ({@astray} not on course), "
      } else if set_aside > 0 {
        "{set_aside} set aside, "
      }
      {progress(order.quantity, wanted, @ready, days_away)}
    </p>
  </div>
}

fn progress(quantity: Int, wanted: Int, ready: Int, days_away: Int) -> Text {
  if days_away > 0 { return "{ready} on course to be ready" }
  if wanted == 0 { return "{quantity} sold" }
  "{quantity - wanted} sold, {ready} ready on the shelves"
}
