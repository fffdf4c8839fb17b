// The best earnings so far in this browser. They're saved apart from the game, and so outlast it.
import json { Json }
import storage
import ./game

// `best` goes by the week's number.
data BestScores is Json { best: Map<Int, Int> = Map(), best_season: Int? = none }

live slot = storage.slot("scores", BestScores {})

pub live for_this_week = @slot.value.best.get(game.week_number)
pub live for_a_season = better(game.season_earnings, @slot.value.best_season)

// Call this as a week ends.
pub fn keep() {
  (number, earnings) = (game.week_number, game.figures.earnings())
  @slot.change(it => it.best[number] = better(earnings, it.best.get(number)))
  if game.is_season_over {
    total = game.season_earnings
    @slot.change(it => it.best_season = better(total, it.best_season))
  }
}

fn better(earnings: Int, best: Int?) -> Int { max(earnings, best else earnings) }
