// The ways out of a week or a season that has gone badly.
import ../night
import ../starting_over

pub view WaysOut() {
  <div role="group" aria-label="Starting over">
    <button class="small" disabled={night.is_showing} on.click={starting_over.ask(:week_over)}>
      "Start this week over"
    </button>
    <button class="small" disabled={night.is_showing} on.click={starting_over.ask(:season_over)}>
      "Start this season over"
    </button>
  </div>
}
