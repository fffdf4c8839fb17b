// The orders that have come in and haven't yet been collected, by the day that they're due.
import icons { Icon }
import ../game
import ../rules/market { Day, Order, asks_for, last_day }
import ../rules/outlook
import ../rules/ripening { Stage }
import ../words

// The stage of the bunch in hand, unless that's still on its bicycle.
live stage_to_sell: Stage? = if game.held is some(id) and game.depot.bunches[id].fate != :unbought {
  game.depot.bunches[id].stage()
} else {
  none
}

fn orders_due(day: Day) -> List<Int> {
  var found = List<Int>()
  for index, order in game.depot.orders {
    if order.due == day and order.posted <= game.depot.day() { found.push(index) }
  }

  found
}

fn heading(day: Day) -> Text {
  match day - game.depot.day() {
    0 => "Today"
    1 => "Tomorrow"
    else => words.day(day)
  }
}

pub view OrderBook() {
  <aside aria-label="Orders">
    for day in game.depot.day()..=last_day {
      due = orders_due(day)
      if due.is_empty() { continue }
      <h2>
        {heading(day)}
        if day <= game.depot.day() + 1 { <small>" {words.day(day)}"</small> }
      </h2>
      for index in due { <Slip index={index} order={game.depot.orders[index]}/> }
    }
  </aside>
}

view Slip(index: Int, order: Order) {
  live days_away = order.due - game.depot.day()
  live wanted = order.quantity - game.depot.sold_to(index)
  live ready = outlook.fitting(game.mornings[@days_away], order.shop).size
  live is_open = @days_away == 0 and @wanted > 0
  live takes_held = @stage_to_sell is some(stage) and asks_for(order.shop, stage)

  <article id="order-{index}" class.keen={@is_open and @takes_held}>
    <div>
      <h3>{order.shop.label}<small>" {order.shop.purpose}"</small></h3>
      <p class="wish">
        <b>"{order.quantity} "</b>
        for position, stage in words.stages_for(order.shop) key stage {
          if position > 0 { " or " }
          <span class="stage {stage.name}">{stage.name}</span>
        }
        " at {words.francs(order.price)}"
      </p>
      <p class="progress" class.enough={@ready >= @wanted}>
        {progress(order.quantity, @wanted, @ready, @days_away)}
      </p>
    </div>
    if @is_open {
      <button
        class="sell"
        aria-label="Sell to {order.shop.label}"
        disabled={@ready == 0 and @stage_to_sell is none}
        on.click={game.sell_to(index)}
      >
        if @stage_to_sell is none { "Sell one" } else { "Sell this" }
      </button>
    } else if @wanted == 0 {
      <span class="stamp"><Icon name={icons.check}/>"Filled"</span>
    }
  </article>
}

fn progress(quantity: Int, wanted: Int, ready: Int, days_away: Int) -> Text {
  if days_away > 0 { return "{ready} on course to be ready" }
  if wanted == 0 { return "{quantity} sold" }
  "{quantity - wanted} sold, {ready} ready on the shelves"
}
