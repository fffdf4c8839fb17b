// The player's tools.
import icons { Icon }
import ../game

pub view Toolbar() {
  <div class="toolbar">
    <button class="covers" aria-pressed={game.hand == :covers} on.click={game.toggle_hand(:covers)}>
      <Icon name={icons.tent}/>
      "Covers ({game.depot.room.spare_covers()})"
    </button>
    <button disabled={not game.can_undo} on.click={game.undo()}>
      <Icon name={icons.undo_2}/>"Undo"
    </button>
  </div>
}
