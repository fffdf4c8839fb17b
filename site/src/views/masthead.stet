// The top of the page, with the week's weather and the cash in hand.
import icons { Icon }
import ../game
import ../rules/accounts
import ../rules/room { Weather }
import ../words
import ./help { Help }

pub view Masthead() {
  live next_target = accounts.star_targets(game.depot.orders).get(game.stars)

  <header>
    <hgroup>
      <h1>"Bananas by Bicycle"</h1>
      <p>"Week {game.week_number} at a depot outside Kigali"</p>
    </hgroup>
    <ol class="days" aria-label="This week's weather">
      for day, weather in game.depot.weather key day {
        <li
          class.past={day < game.depot.day()}
          aria-current={if day == game.depot.day() { "date" } else { none }}
        >
          {words.short_day(day)}
          <WeatherIcon weather={weather}/>
        </li>
      }
    </ol>
    <dl>
      <div><dt>"Cash"</dt><dd id="cash">{words.francs(game.depot.cash)}</dd></div>
      <div><dt>"Stock"</dt><dd id="stock">{words.francs(game.figures.stock)}</dd></div>
      <div><dt>"Earned"</dt><dd id="earned">{words.francs(game.figures.earnings())}</dd></div>
      if @next_target is some(target) {
        <div><dt>"Next star at"</dt><dd id="next-star">{words.francs(target)}</dd></div>
      }
    </dl>
    <Help/>
  </header>
}

view WeatherIcon(weather: Weather) {
  <span class="weather {weather.name}" role="img" aria-label={weather.label}>
    match weather {
      :sunny => <Icon name={icons.sun}/>
      :cloudy => <Icon name={icons.cloud}/>
      :rainy => <Icon name={icons.cloud_rain}/>
    }
  </span>
}
