// Where things are in the picture of the depot, in the picture's own units.
import ../rules/room { Shutter, Spot, column_count, column_of, shelf_count, shelf_of }

pub const width = 1000
pub const height = 552

pub const spot_width = 134
pub const spot_height = 136

pub data Area { x: Int, y: Int, width: Int, height: Int }

pub const interior = Area {
  x: 98,
  y: 120,
  width: column_count * spot_width,
  height: shelf_count * spot_height,
}

pub fn of_spot(spot: Spot) -> Area {
  Area {
    x: interior.x + column_of(spot) * spot_width,
    y: interior.y + shelf_of(spot) * spot_height,
    width: spot_width,
    height: spot_height,
  }
}

// It takes in the space outside the wall, into which the shutter swings.
pub fn of_shutter(shutter: Shutter) -> Area {
  Area {
    x: if shutter.side == :left { 0 } else { interior.x + interior.width },
    y: interior.y + shutter.shelf * spot_height,
    width: interior.x,
    height: spot_height,
  }
}

pub const shutters: List<Shutter> = List.filled_by(shelf_count, shelf => shelf).flat_map(shelf => {
  [Shutter { shelf, side: :left }, Shutter { shelf, side: :right }]
})
