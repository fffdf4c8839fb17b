// The whole week in one picture. Each spot has a ribbon, in the colors of the fruit that lay there.
import ../rules/depot { Depot, Hour, hours_a_day, last_hour }
import ../rules/market { last_day }
import ../rules/room { Spot, column_count, shelf_count, shelf_of, spot_count }
import ../words
import ./fruit

const left_margin = 64
const top_margin = 24
const hour_width = 6
const ribbon_height = 7
const gap_between_shelves = 7
const hours_a_patch = 3
const height = 172

fn x_of(hour: Hour) -> Int { left_margin + hour * hour_width }

fn y_of(spot: Spot) -> Int {
  top_margin + spot * ribbon_height + shelf_of(spot) * gap_between_shelves
}

// `now` is the hour to mark.
pub view Ribbons(film: [Depot], now: Hour) {
  <svg
    viewBox="0 0 1000 {height}"
    role="img"
    aria-label="The color of the fruit at each spot, from Monday to Sunday"
  >
    for shelf in 0..shelf_count {
      top = y_of(shelf * column_count)
      <rect
        class="shelf"
        x={left_margin}
        y={top}
        width={last_hour * hour_width}
        height={column_count * ribbon_height}
      />
      <text class="shelf-name" x={left_margin - 8} y={top + 25}>{words.shelf(shelf)}</text>
    }
    for spot in 0..spot_count { <Ribbon film={film} spot={spot}/> }
    for day in 0..=last_day {
      x = x_of(day * hours_a_day)
      <path class="dawn" d="M {x} 7 V {height - 8}"/>
      <text x={x + 5} y="17">{words.short_day(day)}</text>
    }
    <path class="now" d="M {x_of(now)} 4 V {height - 4}"/>
  </svg>
}

view Ribbon(film: [Depot], spot: Spot) {
  <g class="ribbon" data-spot={spot} transform="translate(0 {y_of(spot)})">
    for hour in 0..last_hour by hours_a_patch {
      bunch = film[hour].bunches[film[hour].id_at(spot) else continue]
      peel = fruit.peel_at(bunch.ripeness)
      <rect
        data-stage={bunch.stage()}
        x={x_of(hour)}
        width={hours_a_patch * hour_width}
        height={ribbon_height - 1}
        fill="hsl({peel.hue} {peel.saturation}% {peel.lightness}%)"
      />
    }
  </g>
}
