import json
import ./depot { Refusal }
import ./room { Shutter }

fn season_of(diary: Diary) -> Season { Season(diary.first_week(), diary.earlier) }

fn Diary.game(self) -> Week { @replay(season_of(self)) }

fn diary_of(moves: [Move]) -> Diary {
  var diary = Diary {}
  for move in moves {
    diary.record(move, season_of(diary)) catch _ { continue }
  }

  diary
}

test "a move that's refused isn't written down" {
  var diary = diary_of([:buy(4, 0)])
  expect diary.record(:buy(4, 1), season_of(diary)) fails Refusal.not_on_offer
  expect diary.moves == [:buy(4, 0)]
}

test "Undo goes back to the start of the morning, and no further" {
  var diary = diary_of([:buy(4, 0), :close_up, :move(4, 1), :toggle_cover(1)])
  for _ in 0..5 { diary.undo() }
  expect diary.moves == [:buy(4, 0), :close_up]
}

test "the week is over when the depot has closed seven times" {
  var diary = diary_of([Move.close_up; 6])
  expect diary.game().depot.day() == 6 and not diary.game().is_over
  diary.record(:close_up, season_of(diary))
  expect diary.game().is_over
  expect diary.record(:toggle_cover(0), season_of(diary)) fails Refusal.week_over
}

test "a diary that was edited by hand can't buy a bunch twice" {
  forged = Diary { moves: [:buy(4, 0), :buy(4, 1), :sell(-1, 99)] }
  expect forged.game() == diary_of([:buy(4, 0)]).game()
}

test "a diary reads back from JSON" (diary: Diary) {
  expect json.try_decode<Diary>(json.encode(diary)) == diary
}

test "a game that an earlier version saved still opens" {
  saved = `{"number":2,"moves":[{"buy":[4,0]},{"move":[4,1]},{"sell":[4,0]},{"toggle_cover":7},`
    + `{"toggle_shutter":{"shelf":2,"side":"right"}},"close_up"]}`
  shutter = Shutter { shelf: 2, side: :right }
  expect json.try_decode<Diary>(saved) == Diary {
    number: 2,
    moves: [
      :buy(4, 0),
      :move(4, 1),
      :sell(4, 0),
      :toggle_cover(7),
      :toggle_shutter(shutter),
      :close_up,
    ],
  }
}

test "a save that leaves out its week's number is of week 1" {
  expect json.try_decode<Diary>(`{"moves":["close_up"]}`) == Diary { number: 1, moves: [:close_up] }
}

test "Undo takes back this morning's sale, but not yesterday's" {
  var diary = diary_of([:sell(1, 0), :close_up])
  morning = diary.game()
  diary.record(:sell(2, 1), season_of(diary))
  for _ in 0..3 { diary.undo() }
  expect diary.game() == morning and morning.depot.bunches[1].fate == :sold(0, 5500)
}

test "any season opens with four free bunches, and its first week can be played out" (
  number: WeekNumber,
  moves: List<Move>,
) {
  monday = Diary(number).game().depot
  expect monday.cash == 25_000
  expect monday.bunches
      .filter(bunch => bunch.fate != :unbought)
      .map(bunch => (bunch.fate, bunch.stage()))
    == [
      (:shelved(7), :yellow), (:shelved(8), :green), (:shelved(4), :turning),
      (:shelved(17), :green),
    ]
  expect Diary { number, moves: moves + [Move.close_up; 7] }.game().is_over
}

test "a season is saved as each week's moves" {
  var diary = diary_of([Move.close_up; 7])
  diary.start_next_week()
  diary.undo()
  diary.record(:toggle_cover(3), season_of(diary))
  week = List.filled(7, `"close_up"`).join(",")
  expect json.encode(diary)
    == `{"number":2,"moves":[{"toggle_cover":3}],"earlier":[[` + week + "]]}"
}

fn is_readable(number: Int, closings: [Int]) -> Bool {
  weeks = closings.map(count => List.filled(count, Move.close_up))
  json.try_decode<Diary>("\{\"number\":{number},\"earlier\":{json.encode(weeks)}}") is not none
}

test "a save can't have a fifth week, a week before the first, or an unfinished one behind it" {
  expect is_readable(4, [7, 7, 7])
  expect not is_readable(5, [7, 7, 7, 7])
  expect not is_readable(3, [7, 7, 7])
  expect not is_readable(4, [7, 6, 7])
}

test "setting aside and releasing are saved, and undone one at a time" {
  var diary = diary_of([:set_aside(1, 3), :release(1)])
  expect json.encode(diary)
    == `{"number":1,"moves":[{"set_aside":[1,3]},{"release":1}],"earlier":[]}`
  expect diary.game() == diary_of([]).game()
  diary.undo()
  expect diary.game().depot.bunches[1].set_aside_for == 3
  diary.undo()
  expect diary.game() == diary_of([]).game()
}

test "Undo never takes back a collection" {
  var diary = diary_of([:set_aside(2, 1), :close_up])
  morning = diary.game()
  diary.record(:sell(1, 1), season_of(diary))
  for _ in 0..3 { diary.undo() }
  expect diary.game() == morning and morning.depot.bunches[2].fate == :sold(1, 6000)
}
