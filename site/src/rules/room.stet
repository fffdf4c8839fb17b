// The ripening room: its shelves, covers and shutters, and the draft and warmth at each spot.
import json { Json }
import ./ripening { Warmth }

pub const shelf_count = 3
pub const column_count = 6
pub const spot_count = shelf_count * column_count
pub const cover_count = 4

// Spots are numbered as text is read, from the left of the top shelf.
pub type Spot = Int where 0 <= it < spot_count
pub type Shelf = Int where 0 <= it < shelf_count

pub fn shelf_of(spot: Spot) -> Shelf { spot / column_count }
pub fn column_of(spot: Spot) -> Int { spot % column_count }

// Each shelf has a shutter at both ends.
pub type Side = left | right
pub Side is Json
pub data Shutter is Json { shelf: Shelf, side: Side }

// The tin roof makes each shelf `rise` degrees warmer than the one below it.
pub table Weather | label: Str | floor: Int | rise: Int {
  sunny           | "Sunny"    | 20         | 4
  cloudy          | "Cloudy"   | 19         | 3
  rainy           | "Rainy"    | 17         | 2
}

pub table Draft | label: Str           | chill: Int {
  still         | "Still air"          | 0
  rightward     | "Draft to the right" | 2
  leftward      | "Draft to the left"  | 2
  through       | "Through draft"      | 3
}

const warmth_of_a_cover = 2

pub type Room {
  covered: [Bool; spot_count] = [false; spot_count],
  open_left: [Bool; shelf_count] = [false; shelf_count],
  open_right: [Bool; shelf_count] = [false; shelf_count],
}
  claim @covered.count(is_covered => is_covered) <= cover_count

pub fn Room.new() -> Room {
  claim result.is_bare_and_shut()

  Room {}
}

pub spec fn Room.is_bare_and_shut(self) -> Bool {
  not @covered.has(true) and not @open_left.has(true) and not @open_right.has(true)
}

pub fn Room.is_covered(self, spot: Spot) -> Bool { @covered[spot] }

pub spec fn Room.covers_in_use(self) -> Int { @covered.count(is_covered => is_covered) }

pub fn Room.spare_covers(self) -> Int { cover_count - @covered.count(is_covered => is_covered) }

// Returns false if the spot is bare and every cover is in use.
pub fn Room.toggle_cover(edit self, spot: Spot) -> Bool {
  claim result == (old @is_covered(spot) or old @covers_in_use() < cover_count)
  claim result or identical(self, old self)
  claim if result { has_cover_toggled(old self, self, spot) }

  if not @covered[spot] and @spare_covers() == 0 { return false }
  @covered[spot] = not @covered[spot]
  true
}

// One spot's cover has gone on or come off, and all else is as it was.
pub spec fn has_cover_toggled(before: Room, after: Room, spot: Spot) -> Bool {
  (every near in 0..spot_count {
    (after.is_covered(near) != before.is_covered(near)) == (near == spot)
  }) and every shutter: Shutter { after.is_open(shutter) == before.is_open(shutter) }
}

// One shutter has opened or closed, and all else is as it was.
pub spec fn has_shutter_toggled(before: Room, after: Room, shutter: Shutter) -> Bool {
  (every other: Shutter {
    (after.is_open(other) != before.is_open(other)) == (other == shutter)
  }) and every spot in 0..spot_count { after.is_covered(spot) == before.is_covered(spot) }
}

pub fn Room.is_open(self, shutter: Shutter) -> Bool {
  match shutter.side {
    :left => @open_left[shutter.shelf]
    :right => @open_right[shutter.shelf]
  }
}

pub fn Room.toggle_shutter(edit self, shutter: Shutter) {
  claim has_shutter_toggled(old self, self, shutter)

  match shutter.side {
    :left => @open_left[shutter.shelf] = not @open_left[shutter.shelf]
    :right => @open_right[shutter.shelf] = not @open_right[shutter.shelf]
  }
}

// Air blows in at an open shutter, and along the shelf until it meets a cover.
pub fn Room.draft_at(self, spot: Spot) -> Draft {
  claim if @covered[spot] { result == :still }
  claim (result is :rightward | :through) == @is_reached_from(:left, spot)
  claim (result is :leftward | :through) == @is_reached_from(:right, spot)

  shelf = shelf_of(spot)
  start = shelf * column_count
  from_left = @open_left[shelf] and not @covered[start..spot + 1].has(true)
  from_right = @open_right[shelf] and not @covered[spot..start + column_count].has(true)
  draft_between(from_left, from_right)
}

// The shutter on this side of the spot's shelf is open, with no cover from there to the spot.
spec fn Room.is_reached_from(self, side: Side, spot: Spot) -> Bool {
  @is_open(Shutter { shelf: shelf_of(spot), side }) and every near in 0..spot_count {
    is_on_the_way = if side == :left { near <= spot } else { near >= spot }
    if shelf_of(near) == shelf_of(spot) and is_on_the_way { not @is_covered(near) }
  }
}

table draft_between(from_left: Bool, from_right: Bool) -> Draft {
  false | false => :still
  true  | false => :rightward
  false | true  => :leftward
  true  | true  => :through
}

pub fn Room.warmth_at(self, spot: Spot, weather: Weather) -> Warmth {
  height = shelf_count - 1 - shelf_of(spot)
  shelter = if @covered[spot] { warmth_of_a_cover } else { -@draft_at(spot).chill }
  weather.floor + height * weather.rise + shelter
}
