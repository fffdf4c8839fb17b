import json
import ./week { Move }

test "the film has each hour of the week, and ends as the week did" (moves: List<Move>) {
  season = Season(1, [])

  // A save that's edited by hand can have moves that are refused.
  diary = json.decode<Diary>(`{"moves":` + json.encode(moves + [Move.close_up; 7]) + "}")
  film = of_week(diary, season)
  expect film.map(frame => frame.hour) == List.filled_by(145, hour => hour)
  expect film.last() == diary.replay(season).depot
  for hour in 1..film.size {
    for id, bunch in film[hour].bunches {
      expect bunch.ripeness >= film[hour - 1].bunches[id].ripeness
    }
  }
}
