import json

fn diary_of(moves: [Move]) -> Diary {
  var diary = Diary {}
  for move in moves {
    diary.record(move) catch _ { continue }
  }

  diary
}

test "a move that's refused isn't written down" {
  var diary = diary_of([:buy(4, 0)])
  expect diary.record(:buy(4, 1)) fails Refusal.not_on_offer
  expect diary.moves == [:buy(4, 0)]
}

test "Undo goes back to the start of the morning, and no further" {
  var diary = diary_of([:buy(4, 0), :close_up, :move(4, 1), :toggle_cover(1)])
  for _ in 0..5 { diary.undo() }
  expect diary.moves == [:buy(4, 0), :close_up]
}

test "the week is over when the depot has closed seven times" {
  var diary = diary_of([Move.close_up; 6])
  expect diary.replay().depot.day() == 6 and not diary.replay().is_over
  diary.record(:close_up)
  expect diary.replay().is_over
  expect diary.record(:toggle_cover(0)) fails Refusal.week_over
}

test "a diary that was edited by hand can't buy a bunch twice" {
  forged = Diary { moves: [:buy(4, 0), :buy(4, 1), :sell(-1, 99)] }
  expect forged.replay() == diary_of([:buy(4, 0)]).replay()
}

test "a diary reads back from JSON" (diary: Diary) {
  expect json.try_decode<Diary>(json.encode(diary)) == diary
}

test "the film has each hour of the week, and ends as the week did" (moves: List<Move>) {
  diary = Diary { moves: moves + [Move.close_up; 7] }
  film = diary.film()
  expect film.map(frame => frame.hour) == List.filled_by(145, hour => hour)
  expect film.last() == diary.replay().depot
  for hour in 1..film.size {
    for id, bunch in film[hour].bunches {
      expect bunch.ripeness >= film[hour - 1].bunches[id].ripeness
    }
  }
}
