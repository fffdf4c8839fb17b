// The real code, in a form that the laws can call. Only laws and proofs use these.
//
// A law can't call a method that edits, so each of these returns a new value. That's optional,
// because a proof reads it as none if the call doesn't return.
import ./depot { Depot }
import ./diary_laws
import ./laws
import ./market { OtherWeeks }
import ./planner
import ./week { Move, Week, WeekNumber }

pub fn an_hour_later(depot: Depot) -> Depot? {
  claim if result is some(later) {
    laws.is_an_hour_later(depot, later)
  } else {
    depot.hours_left() == 0
  }

  if depot.hours_left() == 0 { return none }
  var later = copy depot
  later.pass_hour()
  later
}

// A move that's refused is passed over.
pub fn after_move(before: Week, move: Move) -> Week? {
  claim result is some(after)
    and if diary_laws.is_allowed(before, move) {
      diary_laws.has_played(before, after, move)
    } else {
      after == before
    }

  claim result is some(after) and laws.may_follow(before.depot, after.depot)

  var after = copy before
  after.play(move) catch _ { return after }
  after
}

pub fn first_monday(number: WeekNumber) -> Week? { week.opening(number) }

// That Monday has `weeks_before` weeks behind it, in the season that began with week `first`.
pub fn next_monday(sunday: Week, first: WeekNumber, weeks_before: OtherWeeks) -> Week? {
  claim result is some(monday) and laws.keeps_the_shelves(sunday.depot, monday.depot)

  sunday.next(planner.plan_week(first + weeks_before, weeks_before: weeks_before))
}
