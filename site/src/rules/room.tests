fn drafts_on_middle_shelf(room: Room) -> List<Draft> {
  List.filled_by(column_count, column => room.draft_at(column_count + column))
}

test "a draft blows away from an open shutter, along that shelf alone" {
  var room = Room()
  room.toggle_shutter(Shutter { shelf: 1, side: :right })
  expect drafts_on_middle_shelf(room).all(draft => draft == :leftward)
  expect room.draft_at(5) == :still and room.draft_at(12) == :still

  room.toggle_shutter(Shutter { shelf: 1, side: :left })
  expect drafts_on_middle_shelf(room).all(draft => draft == :through)

  room.toggle_shutter(Shutter { shelf: 1, side: :right })
  expect drafts_on_middle_shelf(room).all(draft => draft == :rightward)
}

test "covers stop a draft, and shelter the spots between them" {
  var room = Room()
  for side in Side.all { room.toggle_shutter(Shutter { shelf: 1, side }) }
  expect room.toggle_cover(8) and room.toggle_cover(10)
  expect drafts_on_middle_shelf(room) == [:rightward, :rightward, :still, :still, :still, :leftward]
}

test "there are four covers, and one that's taken off can be used again" {
  var room = Room()
  for spot in 0..4 { expect room.toggle_cover(spot) }
  expect not room.toggle_cover(9) and not room.is_covered(9)
  expect room.toggle_cover(0) and room.spare_covers() == 1
  expect room.toggle_cover(9) and room.is_covered(9)
}

test "it's warmer near the roof and under a cover, and cooler in a draft" {
  var room = Room()
  expect [0, 6, 12].map(spot => room.warmth_at(spot, :sunny)) == [28, 24, 20]
  expect [0, 6, 12].map(spot => room.warmth_at(spot, :rainy)) == [21, 19, 17]

  _ = room.toggle_cover(1)
  room.toggle_shutter(Shutter { shelf: 0, side: :left })
  for side in Side.all { room.toggle_shutter(Shutter { shelf: 2, side }) }
  expect [0, 1, 2, 12].map(spot => room.warmth_at(spot, :cloudy)) == [23, 27, 25, 16]
}
