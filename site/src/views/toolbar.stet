// The player's tools, beside a line of advice.
import icons { Icon }
import ../advice
import ../game
import ../hand
import ../night
import ../rules/market { last_day }

pub view Toolbar() {
  <div class="toolbar">
    <p id="advice" role="status">{advice.line}</p>
    <button
      class="covers"
      aria-pressed={hand.contents == :covers}
      disabled={night.is_showing}
      on.click={hand.toggle(:covers)}
    >
      <Icon name={icons.tent}/>
      "Covers ({game.depot.room.spare_covers()})"
    </button>
    <button disabled={not game.can_undo} on.click={game.undo()}>
      <Icon name={icons.undo_2}/>
      "Undo"
    </button>
    <button class="primary" on.click={night.close_up()}>
      <Icon name={icons.moon}/>
      if game.depot.day() == last_day { "End the week" } else { "Close up" }
    </button>
  </div>
}
