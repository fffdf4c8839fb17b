import ./room { Shutter, Side }

// The air an hour after 1,000 units of gas were let out at spot 8, near the middle of the room.
fn after_a_puff(room: Room) -> List<Gas> {
  var air = clean
  air[8] = 1000
  List.filled_by(spot_count, spot => drifted(air, room, spot))
}

test "in still air, gas spreads to every side, and more of it rises than sinks" {
  expect after_a_puff(Room()) == [
    0, 0, 119, 0, 0, 0,
    0, 139, 429, 139, 0, 0,
    0, 0, 49, 0, 0, 0,
  ]
}

test "a draft carries gas downwind, and none upwind" {
  var room = Room()
  room.toggle_shutter(Shutter { shelf: 1, side: :left })
  expect after_a_puff(room)[6..12] == [0, 0, 369, 449, 0, 0]

  for side in Side.all { room.toggle_shutter(Shutter { shelf: 1, side }) }
  expect after_a_puff(room)[6..12] == [0, 449, 369, 0, 0, 0]
}

test "a through draft sweeps gas out of the building" {
  var room = Room()
  for side in Side.all { room.toggle_shutter(Shutter { shelf: 1, side }) }
  expect after_a_puff(room)[8] == 199 and after_a_puff(room).sum() == 199
}

test "covers that touch along a shelf share their gas, and keep it from the room" {
  var room = Room()
  for spot in [2, 8, 9] { _ = room.toggle_cover(spot) }
  expect after_a_puff(room)[8..10] == [539, 399] and after_a_puff(room).sum() == 938
}

test "drifting never makes gas" (
  amounts: [u16; spot_count],
  covers: List<Spot>,
  open: List<Shutter>,
) {
  var room = Room(), air = clean
  for spot in covers { _ = room.toggle_cover(spot) }
  for shutter in open { room.toggle_shutter(shutter) }
  for spot, amount in amounts { air[spot] = amount }
  expect List.filled_by(spot_count, spot => drifted(air, room, spot)).sum() <= air.sum()
}
