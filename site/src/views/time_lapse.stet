// Plays back a finished week, an hour at a time.
import icons { Icon }
import ../art/ribbons { Ribbons }
import ../art/scene { Scene }
import ../rules/depot { Depot, Hour, last_hour }
import ../words

const time_for_an_hour = 100ms

// `film` has a frame for every hour from Monday morning to Sunday morning.
pub view TimeLapse(film: [Depot]) {
  var hour: Hour = 0
  var is_playing = not Window.matches_media("(prefers-reduced-motion: reduce)")
  live frame = film[@hour]
  live caption = words.time(@hour)

  task run_film {
    run while @is_playing

    if @hour == last_hour { @hour = 0 }
    while @hour < last_hour {
      await sleep(time_for_an_hour)
      @hour = min(@hour + 1, last_hour)
    }

    @is_playing = false
  }

  fn seek(hour: Int) {
    @is_playing = false
    @hour = hour.clamp(0, last_hour)
  }

  <section class="yard" aria-label="Time-lapse of the shelves">
    <Scene depot={@frame} air={@frame.air}/>
    <Ribbons film={film} now={@hour}/>
    <div class="controls">
      <button on.click={@is_playing = not @is_playing}>
        if @is_playing {
          <Icon name={icons.pause}/>"Pause"
        } else {
          <Icon name={icons.play}/>"Play"
        }
      </button>
      <input
        type="range"
        aria-label="Hour of the week"
        aria-valuetext={@caption}
        min="0"
        max={last_hour}
        value={Int(@hour)}
        on.input={seek(value)}
      />
      <span id="caption">{@caption}</span>
    </div>
  </section>
}
