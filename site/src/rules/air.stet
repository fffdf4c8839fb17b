// How gas moves about the room in an hour.
import ./ripening { Gas }
import ./room { Draft, Room, Spot, column_count, column_of, shelf_count, shelf_of, spot_count }

part proofs/air

// The gas at each spot.
pub type Air = [Gas; spot_count]

pub const clean: Air = [0; spot_count]

// The percentages of a spot's gas that go each way in an hour, and that leave the building.
data Flow { left: Size, right: Size, up: Size, down: Size, lost: Size }

const under_a_cover = Flow { left: 40, right: 40, up: 0, down: 0, lost: 6 }

table flow_in(draft: Draft) -> Flow {
  :still     => Flow { left: 14, right: 14, up: 12, down: 5, lost: 12 }
  :rightward => Flow { left: 0, right: 45, up: 2, down: 0, lost: 16 }
  :leftward  => Flow { left: 45, right: 0, up: 2, down: 0, lost: 16 }
  :through   => Flow { left: 0, right: 0, up: 0, down: 0, lost: 80 }
}

fn flow_at(room: Room, spot: Spot) -> Flow {
  if room.is_covered(spot) { under_a_cover } else { flow_in(room.draft_at(spot)) }
}

// The gas that a spot has an hour later, before its own bunch adds any.
pub fn drifted(air: Air, room: Room, spot: Spot) -> Int {
  claim never panics
  claim result >= 0

  var gas = air[spot] - air[spot] * flow_at(room, spot).lost / 100 - 1
  (shelf, column) = (shelf_of(spot), column_of(spot))
  if column > 0 { gas += crossing_sideways(air, room, spot - 1) }
  if column < column_count - 1 { gas -= crossing_sideways(air, room, spot) }
  if shelf > 0 { gas -= rising_to(air, room, spot - column_count) }
  if shelf < shelf_count - 1 { gas += rising_to(air, room, spot) }

  // The 1 that was taken off above clears the last traces, which a percentage never would.
  max(gas, 0)
}

// The net amount that goes from a spot to the one on its right. Covers that touch make one tent,
// but no gas gets into a tent or out of it.
fn crossing_sideways(air: Air, room: Room, left: Spot) -> Int {
  right: Spot = left + 1
  if room.is_covered(left) != room.is_covered(right) { return 0 }
  (air[left] * flow_at(room, left).right - air[right] * flow_at(room, right).left) / 100
}

// The net amount that comes up to a spot from the one below it.
fn rising_to(air: Air, room: Room, upper: Spot) -> Int {
  lower: Spot = upper + column_count
  if room.is_covered(upper) or room.is_covered(lower) { return 0 }
  (air[lower] * flow_at(room, lower).up - air[upper] * flow_at(room, upper).down) / 100
}

// The gas under covers has no effect on a bare spot, nor the gas at bare spots on a covered one.
pub proof fn covers_are_airtight(one: Air, other: Air, room: Room, spot: Spot) {
  require every near in 0..spot_count {
    if room.is_covered(near) == room.is_covered(spot) { one[near] == other[near] }
  }

  claim drifted(one, room, spot) == drifted(other, room, spot)
}

// A shutter steers the gas. Where a draft blows, none of it comes from the spot that's downwind.
pub proof fn nothing_drifts_upwind(one: Air, other: Air, room: Room, upwind: Spot, downwind: Spot) {
  require shelf_of(upwind) == shelf_of(downwind)
  require (downwind == upwind + 1 and room.draft_at(downwind) == :rightward)
    or (downwind == upwind - 1 and room.draft_at(downwind) == :leftward)
  require every spot in 0..spot_count { spot == downwind or one[spot] == other[spot] }

  claim drifted(one, room, upwind) == drifted(other, room, upwind)
}

// Gas does spread. In a tent or in still air, some reaches a clean spot from the next on its shelf.
pub proof fn gas_reaches_a_neighbor(air: Air, room: Room, from: Spot, to: Spot) {
  require shelf_of(from) == shelf_of(to) and (to == from + 1 or to == from - 1)
  require room.is_covered(from) == room.is_covered(to) and room.draft_at(from) == :still
  require air[from] >= 100 and air[to] == 0

  claim drifted(air, room, to) >= air[from] / 10
}

// Gas only moves and escapes, so the room never has more of it than its bunches gave off.
pub proof fn drifting_never_makes_gas(air: Air, room: Room) {
  claim drifted_total(air, room, spot_count) <= air.sum()

  total_up_to(air, room, spot_count)
}

// The gas that the spots before `end` have after drifting.
pub spec fn drifted_total(air: Air, room: Room, end: Int) -> Int {
  require 0 <= end <= spot_count

  range_list(0, end).sum(spot => drifted(air, room, spot))
}
