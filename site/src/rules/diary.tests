import json

fn diary_of(moves: [Move]) -> Diary {
  var diary = Diary {}
  for move in moves {
    diary.record(move) catch _ { continue }
  }

  diary
}

test "a move that's refused isn't written down" {
  var diary = diary_of([:buy(4, 0)])
  expect diary.record(:buy(4, 1)) fails Refusal.not_on_offer
  expect diary.moves == [:buy(4, 0)]
}

test "Undo goes back to the start of the morning, and no further" {
  var diary = diary_of([:buy(4, 0), :close_up, :move(4, 1), :toggle_cover(1)])
  for _ in 0..5 { diary.undo() }
  expect diary.moves == [:buy(4, 0), :close_up]
}

test "the week is over when the depot has closed seven times" {
  var diary = diary_of([Move.close_up; 6])
  expect diary.replay().depot.day() == 6 and not diary.replay().is_over
  diary.record(:close_up)
  expect diary.replay().is_over
  expect diary.record(:toggle_cover(0)) fails Refusal.week_over
}

test "a diary that was edited by hand can't buy a bunch twice" {
  forged = Diary { moves: [:buy(4, 0), :buy(4, 1), :sell(-1, 99)] }
  expect forged.replay() == diary_of([:buy(4, 0)]).replay()
}

test "a diary reads back from JSON" (diary: Diary) {
  expect json.try_decode<Diary>(json.encode(diary)) == diary
}

test "a game that an earlier version saved still opens" {
  saved = `{"number":2,"moves":[{"buy":[4,0]},{"move":[4,1]},{"sell":[4,0]},{"toggle_cover":7},`
    + `{"toggle_shutter":{"shelf":2,"side":"right"}},"close_up"]}`
  shutter = Shutter { shelf: 2, side: :right }
  expect json.try_decode<Diary>(saved) == Diary {
    number: 2,
    moves: [
      :buy(4, 0),
      :move(4, 1),
      :sell(4, 0),
      :toggle_cover(7),
      :toggle_shutter(shutter),
      :close_up,
    ],
  }
}

test "Undo takes back this morning's sale, but not yesterday's" {
  var diary = diary_of([:sell(1, 0), :close_up])
  morning = diary.replay()
  diary.record(:sell(2, 1))
  for _ in 0..3 { diary.undo() }
  expect diary.replay() == morning and morning.depot.bunches[1].fate == :sold(0, 5500)
}

test "the film has each hour of the week, and ends as the week did" (moves: List<Move>) {
  diary = Diary { moves: moves + [Move.close_up; 7] }
  film = diary.film()
  expect film.map(frame => frame.hour) == List.filled_by(145, hour => hour)
  expect film.last() == diary.replay().depot
  for hour in 1..film.size {
    for id, bunch in film[hour].bunches {
      expect bunch.ripeness >= film[hour - 1].bunches[id].ripeness
    }
  }
}

test "any week opens with four free bunches, and can be played to its end" (
  number: WeekNumber,
  moves: List<Move>,
) {
  monday = Diary(number).replay().depot
  expect monday.cash == 25_000
  expect monday.bunches
      .filter(bunch => bunch.fate != :unbought)
      .map(bunch => (bunch.fate, bunch.stage()))
    == [
      (:shelved(7), :yellow), (:shelved(8), :green), (:shelved(4), :turning),
      (:shelved(17), :green),
    ]
  expect Diary { number, moves: moves + [Move.close_up; 7] }.replay().is_over
}
