// How gas moves about the room in an hour.
import ./ripening { Gas }
import ./room { Draft, Room, Spot, column_count, column_of, shelf_count, shelf_of, spot_count }

// The gas at each spot.
pub type Air = [Gas; spot_count]

pub const clean: Air = [0; spot_count]

// The percentages of a spot's gas that go each way in an hour, and that leave the building.
data Flow { left: Size, right: Size, up: Size, down: Size, lost: Size }

const under_a_cover = Flow { left: 40, right: 40, up: 0, down: 0, lost: 6 }

table flow_in(draft: Draft) -> Flow {
  :still     => Flow { left: 14, right: 14, up: 12, down: 5, lost: 12 }
  :rightward => Flow { left: 0, right: 45, up: 2, down: 0, lost: 16 }
  :leftward  => Flow { left: 45, right: 0, up: 2, down: 0, lost: 16 }
  :through   => Flow { left: 0, right: 0, up: 0, down: 0, lost: 80 }
}

fn flow_at(room: Room, spot: Spot) -> Flow {
  if room.is_covered(spot) { under_a_cover } else { flow_in(room.draft_at(spot)) }
}

// The gas that a spot has an hour later, before its own bunch adds any.
pub fn drifted(air: Air, room: Room, spot: Spot) -> Gas {
  var gas = air[spot] - air[spot] * flow_at(room, spot).lost / 100 - 1
  (shelf, column) = (shelf_of(spot), column_of(spot))
  if column > 0 { gas += crossing_sideways(air, room, spot - 1) }
  if column < column_count - 1 { gas -= crossing_sideways(air, room, spot) }
  if shelf > 0 { gas -= rising_to(air, room, spot - column_count) }
  if shelf < shelf_count - 1 { gas += rising_to(air, room, spot) }

  // The 1 that was taken off above clears the last traces, which a percentage never would.
  max(gas, 0)
}

// The net amount that goes from a spot to the one on its right. Covers that touch make one tent,
// but no gas gets into a tent or out of it.
fn crossing_sideways(air: Air, room: Room, left: Spot) -> Int {
  right: Spot = left + 1
  if room.is_covered(left) != room.is_covered(right) { return 0 }
  (air[left] * flow_at(room, left).right - air[right] * flow_at(room, right).left) / 100
}

// The net amount that comes up to a spot from the one below it.
fn rising_to(air: Air, room: Room, upper: Spot) -> Int {
  lower: Spot = upper + column_count
  if room.is_covered(upper) or room.is_covered(lower) { return 0 }
  (air[lower] * flow_at(room, lower).up - air[upper] * flow_at(room, upper).down) / 100
}

// The gas under covers has no effect on a bare spot, nor the gas at bare spots on a covered one.
pub proof fn covers_are_airtight(one: Air, other: Air, room: Room, spot: Spot) {
  require every near in 0..spot_count {
    if room.is_covered(near) == room.is_covered(spot) { one[near] == other[near] }
  }

  claim drifted(one, room, spot) == drifted(other, room, spot)
}
