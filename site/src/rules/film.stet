// The depot hour by hour, for the time-lapse of a week and the showing of a night.
import ./depot { Depot, hours_a_day, last_hour }
import ./diary { Diary }
import ./diary_laws { rebuilt, replayed }
import ./for_laws
import ./laws
import ./season { Season }

// Each hour of the days that have closed. A morning is shown as the player left it.
pub fn of_week(diary: Diary, season: Season) -> List<Depot> {
  require season.leads_up_to(diary)
  claim every hour, frame in result { frame.hour == hour }
  claim every hour in 1..result.size { laws.may_follow(result[hour - 1], result[hour]) }
  claim if rebuilt(diary) is some(week) and week.is_over { result.last() == week.depot }

  var week = copy season.monday, frames = List<Depot>()
  for done, move in diary.moves {
    invariant replayed(season.monday, diary.moves[..done]) == week
    invariant frames.size == week.depot.hour + if week.is_over { 1 } else { 0 }
    invariant every hour, frame in frames { frame.hour == hour }
    invariant every hour in 1..frames.size { laws.may_follow(frames[hour - 1], frames[hour]) }
    invariant if frames.last() is some(frame) {
      laws.may_follow(frame, week.depot) and if week.is_over { frame == week.depot }
    }

    if move == :close_up and not week.is_over { frames.append(of_night(week.depot)) }
    spec evening = week.depot
    week.play(move) catch _ { continue }
    prove if move == :close_up and not week.is_over {
      laws.hours_later(evening, hours_a_day - 1) == frames.last()
        and frames.last() is some(frame)
        and for_laws.an_hour_later(frame) == week.depot
    }
  }

  frames
}

// Each hour from now until just before the next morning. Sunday's night isn't shown, so that day
// has one frame.
pub fn of_night(depot: Depot) -> List<Depot> {
  require depot.hour <= last_hour
  claim result.size == min(hours_a_day, last_hour - depot.hour + 1)
  claim every hours, frame in result { laws.hours_later(depot, hours) == frame }

  var frames: List<Depot> = [depot], later = copy depot
  while frames.size < hours_a_day and later.hour < last_hour {
    // Without this, the proof takes a long search.
    invariant frames.size > 0 and laws.hours_later(depot, frames.size - 1) == later

    later.pass_hour()
    frames.push(later)
  }

  frames
}
