// The top of the page, with the week's weather, its money so far, and the help.
import ../game
import ../rules/accounts
import ../words
import ./forecast { Forecast }
import ./help { Help }

pub view Masthead() {
  live next_target = accounts.star_targets(game.depot.orders).get(game.stars)

  <header>
    <hgroup>
      <h1>"Bananas by Bicycle"</h1>
      <p>"Week {game.week_number} at a depot outside Kigali"</p>
      <p id="season-weeks">
        "The season runs from week {game.season.first_week} to {game.week_number + game.depot.weeks_left}"
      </p>
    </hgroup>
    <div class="days">
      <Forecast
        days={game.depot.weather}
        today={game.depot.day()}
        aria-label="This week's weather"
      />
    </div>
    <dl>
      <div><dt>"Cash"</dt><dd id="cash">{words.francs(game.depot.cash)}</dd></div>
      <div><dt>"Stock"</dt><dd id="stock">{words.francs(game.figures.stock)}</dd></div>
      <div><dt>"Earned"</dt><dd id="earned">{words.francs(game.figures.earnings())}</dd></div>
      if @next_target is some(target) {
        <div><dt>"Next star at"</dt><dd id="next-star">{words.francs(target)}</dd></div>
      }
    </dl>
    <Help/>
  </header>
}
