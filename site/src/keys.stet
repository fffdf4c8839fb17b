// The keyboard's shortcuts.
import widgets/shortcuts { Command }
import ./game
import ./hand
import ./night

pub type Shortcut = covers | undo | put_back | close_up

// As a constant, this would stall the proof of the claims in app.stet.
pub fn commands() -> List<Command<Shortcut>> {
  [
    Command { id: :covers, label: "Take up the covers, or put them down", keys: "c" },
    Command { id: :put_back, label: "Put back what's in hand", keys: "escape" },
    Command { id: :undo, label: "Undo", keys: "mod+z" },
    Command { id: :close_up, label: "Close up for the night", keys: "n" },
  ]
}

var listener = shortcuts.Listener()

pub fn press(event: KeyEvent) {
  if game.week.is_over { return }
  shortcut = @listener.press(event, commands()) else return
  if event.repeat and shortcut != :undo { return }
  match shortcut {
    :covers => hand.toggle(:covers)
    :put_back => hand.let_go()
    :undo => game.undo()
    :close_up => night.close_up()
  }
}
