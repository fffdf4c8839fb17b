// The end of a week: its earnings, its time-lapse, and how each order went.
import fields
import icons { Icon }
import extra/data_table
import ../best_scores
import ../game
import ../rules/accounts { Accounts }
import ../rules/depot { Depot }
import ../rules/market { Day }
import ../starting_over
import ../words
import ./season_end { SeasonEnd }
import ./time_lapse { TimeLapse }

table verdict(stars: Size) -> Str {
  0    => "A hard week on the hill"
  1    => "The depot pays its way"
  2    => "The shops are asking for you"
  else => "The best bananas in Kigali"
}

pub view WeekEnd() {
  <main class="spread week-end">
    <Earnings/>
    <TimeLapse film={game.time_lapse}/>
    <OrderTable/>
  </main>
}

view Earnings() {
  live figures = game.figures
  live stars = game.stars

  <section class="earnings">
    <h2 tabindex="-1" autofocus>{verdict(@stars)}</h2>
    <p id="earnings"><b>{words.francs(@figures.earnings())}</b>" earned"</p>
    <ul class="stars" aria-label="{@stars} of 3 stars">
      for index, target in accounts.star_targets(game.depot.orders) key index {
        <li class.won={index < @stars}><Icon name={icons.star}/>{target.with_commas()}</li>
      }
    </ul>
    <Ledger figures={@figures}/>
    <p id="fates">
      "Of {@figures.handled.with_noun("bunch", "bunches")}: "
      "{@figures.sold} sold, {@figures.spoiled} spoiled, {@figures.shelved} still shelved."
    </p>
    if best_scores.for_this_week is some(best) and best > @figures.earnings() {
      <p id="best">"Your best at this week is {words.francs(best)}."</p>
    }
    if game.is_season_over { <SeasonEnd/> }
    <div class="row">
      if Int(game.week_number).checked_add(1) is some(next) {
        if game.is_season_over {
          <button class="primary" on.click={starting_over.ask(:new_season)}>
            "Start a new season"
          </button>
        } else {
          <button class="primary" on.click={game.start_next_week()}>"Start week {next}"</button>
        }
      }
      <button on.click={starting_over.ask(:week_again)}>"Try this week again"</button>
      <button on.click={starting_over.ask(:season_over)}>"Start this season over"</button>
    </div>
  </section>
}

view Ledger(figures: Accounts) {
  <dl id="money">
    <Entry label="Sales" amount={figures.sales}/>
    <Entry label="Cost of bunches sold" amount={-figures.cost_of_sold}/>
    <Entry label="Cost of bunches spoiled" amount={-figures.cost_of_spoiled}/>
    if figures.written_off > 0 {
      <Entry label="Stock left at the season's end" amount={-figures.written_off}/>
    }
  </dl>
}

view Entry(label: Str, amount: Int) {
  <div><dt>{label}</dt><dd>{words.francs(amount)}</dd></div>
}

pub data Outcome { shop: Text, day: Day, sold: Int, ordered: Int, paid: Int }
pub Outcome is fields.Fields

fn outcomes(depot: Depot) -> List<Outcome> {
  List.filled_by(depot.orders.size, index => {
    (order, sold) = (depot.orders[index], depot.sold_to(index))
    Outcome {
      shop: order.shop.label,
      day: order.due,
      sold,
      ordered: order.quantity,
      paid: sold * order.price,
    }
  })
}

view OrderTable() {
  live columns = [
    data_table.column("day", "Day"),
    data_table.column("shop", "Shop"),
    data_table.column("sold", "Sold"),
    data_table.column("paid", "RWF"),
  ]
  live table = data_table.table(
    outcomes(game.depot),
    row => "{row.day} {row.shop}",
    @columns,
    default_sort: "day",
  )

  <data_table.Table table={@table} label="The week's orders" cards={false} class="outcomes">
    view cell(row, field) {
      match field {
        "day" => "{words.short_day(row.day)}"
        "shop" => "{row.shop}"
        "sold" => <span class.short={row.sold < row.ordered}>"{row.sold} of {row.ordered}"</span>
        else => "{row.paid.with_commas()}"
      }
    }
  </data_table.Table>
}
