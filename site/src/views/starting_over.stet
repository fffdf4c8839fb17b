// The ways out of a week or a season that has gone badly.
import ../game

pub view StartingOver() {
  <div role="group" aria-label="Starting over">
    <button class="small" disabled={game.is_night} on.click={game.start_week_over()}>
      "Start this week over"
    </button>
    <button class="small" disabled={game.is_night} on.click={game.start_season_over()}>
      "Start this season over"
    </button>
  </div>
}
