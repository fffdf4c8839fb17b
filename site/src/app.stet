// A game about ripening bananas at a depot outside Kigali.
import widgets/dialog
import widgets/toasts
import ./best_scores
import ./carrying { CarriedBunch }
import ./game
import ./keys
import ./rules/diary { Diary }
import ./saving
import ./starting_over
import ./views/legend { Legend }
import ./views/masthead { Masthead }
import ./views/order_book { OrderBook }
import ./views/road { Road }
import ./views/shelves { Shelves }
import ./views/toolbar { Toolbar }
import ./views/ways_out { WaysOut }
import ./views/week_end { WeekEnd }

// No handler goes around the check that the saved game is the one in sight. Apart from Undo,
// only starting a season or a week afresh throws moves away.
claim never uses Storage.set except [saving.save, best_scores.keep]
claim never uses Diary.new except [starting_over.replace_season]
claim never uses Diary.start_week_over except [starting_over.return_to_monday]

// Neither is done until the player has said yes to a question that warns of a loss.
claim before starting_over.replace_season { dialog.confirm(is_destructive: true) returned true }
claim before starting_over.return_to_monday { dialog.confirm(is_destructive: true) returned true }

view Page() {
  <div class="page" on.keydown={keys.press(event)}>
    <Masthead/>
    if saving.is_unreadable {
      <p class="alert warning unreadable" role="alert">
        "Your saved game couldn't be read, so this is a new one, from week 1."
      </p>
    }
    if game.week.is_over { <WeekEnd/> } else { <Morning/> }
    <dialog.ConfirmDialog/>
    <toasts.ToastList/>
  </div>
}

view Morning() {
  <main class="spread">
    <div class="in-sight">
      <div class="yard">
        <Shelves/>
        <Road/>
        <Toolbar/>
      </div>
      <Legend/>
    </div>
    <div>
      <OrderBook/>
      <WaysOut/>
    </div>
    <CarriedBunch/>
  </main>
}
