// The ways of throwing a week or a season away. Each asks first.
import widgets/dialog
import ./hand
import ./rules/depot { opening_cash }
import ./rules/diary { Diary }
import ./rules/week { WeekNumber }
import ./saving
import ./words

// A week is started over while it's being played, and tried again once it has ended.
pub type Way = week_over | week_again | season_over | new_season

pub action ask(way: Way) {
  skip if running

  seen = saving.diary
  Question { title, detail, accept } = question(way, seen)
  if not await dialog.confirm(title, detail: detail, accept: accept, is_destructive: true) {
    return
  }

  hand.let_go()
  match way {
    :week_over | :week_again => return_to_monday(seen)
    :season_over => replace_season(seen, seen.first_week())
    :new_season => replace_season(seen, seen.number + 1)
  }
}

fn return_to_monday(seen: Diary) { saving.save(seen, it => it.start_week_over()) }

fn replace_season(seen: Diary, number: WeekNumber) { saving.save(seen, it => it = Diary(number)) }

data Question { title: Text, detail: Text, accept: Text }

fn question(way: Way, seen: Diary) -> Question {
  match way {
    :week_over => Question {
      title: "Start week {seen.number} over?",
      detail: "The same cyclists and orders will come again, from Monday.",
      accept: "Start over",
    }
    :week_again => Question {
      title: "Try week {seen.number} again?",
      detail: "Its moves, results and time-lapse will be wiped. Your best scores stay.",
      accept: "Try again",
    }
    :season_over => Question {
      title: "Start this season over?",
      detail: "All of its weeks will be wiped, and week {seen.first_week()} will open again"
        + " with {words.francs(opening_cash)}.",
      accept: "Start over",
    }
    :new_season => Question {
      title: "Start a new season?",
      detail: "This season's weeks, results and time-lapse will be wiped, and week {seen.number + 1}"
        + " will open with {words.francs(opening_cash)}. Your best scores stay.",
      accept: "New season",
    }
  }
}
