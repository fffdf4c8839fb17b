// The saved game, which is kept in the browser and shared by its tabs.
import storage
import widgets/toasts
import ./hand
import ./night
import ./rules/depot { Refusal }
import ./rules/diary { Diary }
import ./words

const first_diary = Diary(1)

live slot = storage.slot("diary", first_diary, on.outside_change: catch_up())

pub live diary = @slot.value
pub live is_unreadable = @slot.is_unreadable

// Once another tab has saved, what's in hand and the night that's showing belong to an older game.
fn catch_up() {
  hand.let_go()
  night.cut_short()
}

type MovedOn {}

// Another tab may have saved while a question was open, or while this one was asleep. So a change
// is made only to the game that the player has `seen`. If it's refused, the player is told why.
pub fn save(seen: Diary, change: pure fn(edit Diary) fails Refusal) -> ignorable Bool {
  @slot.change(it => if it == seen { change(edit it) } else { fail MovedOn {} }) catch failure {
    reason = match failure {
      MovedOn(_) => "The game has moved on in another tab, so nothing was done here."
      Refusal(refusal) => words.refusal(refusal)
    }

    toasts.show(reason, kind: :warning)
    return false
  }

  true
}
