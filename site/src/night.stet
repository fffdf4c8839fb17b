// Closing up, and the showing of the night that follows.
import widgets/dialog
import ./best_scores
import ./game
import ./hand
import ./rules/depot { Depot }
import ./rules/film
import ./rules/outlook
import ./saving

const time_for_an_hour = 110ms

// A night is saved at once, and then shown hour by hour. The picture shows `now`, while the rest of
// the page stays as it was in the `evening`.
data Showing { evening: Depot, now: Depot }

var showing: Showing? = none

pub live is_showing = @showing is not none
pub live evening = @showing?.evening
pub live now = @showing?.now

// Closing up on Sunday ends the week, and no night is shown.
pub action close_up() {
  skip if running

  hand.let_go()
  (seen, season, closing) = (saving.diary, game.season, game.depot)
  if not await is_sure_to_close() { return }
  if not saving.save(seen, it => it.record(:close_up, season)) { return }
  if game.week.is_over { return best_scores.keep() }
  for frame in film.of_night(closing) {
    @showing = Showing { evening: closing, now: frame }
    await sleep(time_for_an_hour)
  }

  @showing = none
}

// A buyer never comes back, so this asks before one is sent away while there's fruit for them.
fn is_sure_to_close() -> Bool {
  shop = outlook.shop_to_serve(game.depot) else return true
  await dialog.confirm(
    "{shop.label} is still waiting",
    detail: "You have fruit that they'd take, and they won't be back for this order.",
    accept: "Close anyway",
    decline: "Go back",
  )
}

// Skips what's left of the showing. A question that's still open is left for the player to answer.
pub fn cut_short() {
  if @is_showing {
    close_up.stop()
    @showing = none
  }
}
