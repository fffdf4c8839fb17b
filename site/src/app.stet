// A game about ripening bananas at a depot outside Kigali.
import widgets/dialog
import widgets/toasts
import ./carrying { CarriedBunch }
import ./game
import ./keys
import ./rules/diary { Diary }
import ./views/legend { Legend }
import ./views/masthead { Masthead }
import ./views/order_book { OrderBook }
import ./views/road { Road }
import ./views/shelves { Shelves }
import ./views/starting_over { StartingOver }
import ./views/toolbar { Toolbar }
import ./views/week_end { WeekEnd }

// No handler goes around the check that the saved game is the one in sight, and only starting a
// season or a week afresh throws moves away.
claim never uses Storage.set except [game.save, game.keep_score]
claim never uses Diary.new except [game.replace_season]
claim never uses Diary.start_week_over except [game.return_to_monday]

// Neither is done until the player has said yes to a question that warns of a loss.
claim before game.replace_season { dialog.confirm(is_destructive: true) returned true }
claim before game.return_to_monday { dialog.confirm(is_destructive: true) returned true }

view Page() {
  <div class="page" on.keydown={keys.press(event)}>
    <Masthead/>
    if game.is_save_unreadable {
      <p class="alert warning unreadable" role="alert">
        "Your saved game couldn't be read, so this is a new one, from week 1."
      </p>
    }
    if game.week.is_over { <WeekEnd/> } else { <Morning/> }
    <dialog.ConfirmDialog/>
    <toasts.ToastList/>
  </div>
}

view Morning() {
  <main class="spread">
    <div class="in-sight">
      <div class="yard">
        <Shelves/>
        <Road/>
        <Toolbar/>
      </div>
      <Legend/>
    </div>
    <div>
      <OrderBook/>
      <StartingOver/>
    </div>
    <CarriedBunch/>
  </main>
}
