// The steps that show that drifting never makes gas.
part of air

// The net amounts that leave a spot for the one on its right, and for the one below it.
spec fn sent_right(air: Air, room: Room, spot: Int) -> Int {
  opaque
  if 0 <= spot < spot_count and column_of(spot) < column_count - 1 {
    crossing_sideways(air, room, spot)
  } else {
    0
  }
}

spec fn sent_down(air: Air, room: Room, spot: Int) -> Int {
  opaque
  if 0 <= spot < spot_count - column_count { -rising_to(air, room, spot) } else { 0 }
}

proof fn one_spot_makes_no_gas(air: Air, room: Room, spot: Spot) {
  claim drifted(air, room, spot)
    <= air[spot]
      + sent_right(air, room, spot - 1)
      - sent_right(air, room, spot)
      + sent_down(air, room, spot - column_count)
      - sent_down(air, room, spot)
}

// The spots before `end` have no more than they had, less what they've sent to the rest.
proof fn total_up_to(air: Air, room: Room, end: Int) {
  require 0 <= end <= spot_count
  claim drifted_total(air, room, end)
    <= air[..end].sum()
      - sent_right(air, room, end - 1)
      - sent_down(air, room, end - 1)
      - sent_down(air, room, end - 2)
      - sent_down(air, room, end - 3)
      - sent_down(air, room, end - 4)
      - sent_down(air, room, end - 5)
      - sent_down(air, room, end - 6)

  if end > 0 {
    total_up_to(air, room, end - 1)
    one_spot_makes_no_gas(air, room, end - 1)
  }
}
