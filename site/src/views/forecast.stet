// A week's weather, day by day.
import icons { Icon }
import ../rules/room { Weather }
import ../words

pub view Forecast(days: [Weather], today: Int? = none, ...ol) {
  <ol ...>
    for day, weather in days key day {
      <li
        class.past={today is some(now) and day < now}
        aria-current={if today == day { "date" } else { none }}
      >
        {words.short_day(day)}
        <WeatherIcon weather={weather}/>
      </li>
    }
  </ol>
}

view WeatherIcon(weather: Weather) {
  <span class="weather {weather.name}" role="img" aria-label={weather.label}>
    match weather {
      :sunny => <Icon name={icons.sun}/>
      :cloudy => <Icon name={icons.cloud}/>
      :rainy => <Icon name={icons.cloud_rain}/>
    }
  </span>
}
