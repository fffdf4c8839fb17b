// The sky and the hills behind the depot.
import ../rules/depot { Hour, hours_a_day, opening_time }
import ../rules/room { Weather }
import ./layout

// So near the equator, the sun keeps the same hours all year.
table darkness_at(clock: Int) -> F64 {
  8..=16  => 0.0
  7 or 17 => 0.2
  6 or 18 => 0.5
  5 or 19 => 0.8
  else    => 1.0
}

pub view Landscape(weather: Weather, hour: Hour) {
  live clock = (opening_time + hour) % hours_a_day
  live is_day = 6 <= @clock < 18

  <g class="landscape {weather.name}">
    <rect class="sky" width={layout.width} height={layout.height}/>
    if @is_day { <Orb class="sun" clock={@clock}/> }
    <g class="clouds">
      <path transform="translate(250 40)" d={cloud}/>
      <path transform="translate(610 30) scale(0.8)" d={cloud}/>
      <path transform="translate(860 44) scale(1.1)" d={cloud}/>
    </g>
    <path
      class="far-hills"
      d="M 0 70 Q 70 30 170 62 T 360 52 T 560 50 T 770 58 T 1000 52 V 552 H 0 Z"
    />
    <path class="near-hills" d="M 0 130 Q 60 70 200 96 T 500 100 T 820 92 T 1000 120 V 552 H 0 Z"/>
    <path
      class="terraces"
      d="M 0 170 Q 500 40 1000 160 M 0 215 Q 500 90 1000 205 M 0 262 Q 500 140 1000 252"
    />
    <path class="garden" d="M 0 330 Q 500 230 1000 320 V 552 H 0 Z"/>
    <g transform="translate(14 552)"><BananaPlant/></g>
    <g transform="translate(988 552) scale(-0.9 0.9)"><BananaPlant/></g>
    if weather == :rainy { <Rain/> }
    <rect
      class="night"
      width={layout.width}
      height={layout.height}
      opacity={0.72 * darkness_at(@clock)}
    />
    if not @is_day { <Orb class="moon" clock={@clock}/> }
  </g>
}

const cloud =
  "M -50 10 a 13 13 0 0 1 8 -23 a 21 21 0 0 1 38 -8 a 16 16 0 0 1 28 7 a 12 12 0 0 1 10 24 Z"

// The sun and the moon each take twelve hours to cross the sky.
view Orb(clock: Int, ...circle) {
  live hours_up = (clock + 6) % 12

  <circle cx={20 + 80 * @hours_up} cy={20 + (@hours_up - 6) * (@hours_up - 6) * 3 / 4} r="18" .../>
}

view BananaPlant() {
  <path class="trunk" d="M -7 0 L -3 -130 H 5 L 9 0 Z"/>
  for angle in [-150, -115, -80, -45, -12] {
    <path
      class="leaf"
      transform="translate(0 -126) rotate({angle})"
      d="M 0 0 Q 40 -30 88 6 Q 44 16 0 0 Q 44 -8 88 6"
    />
  }
}

view Rain() {
  <g class="rain">
    for drop in 0..40 { <path d="M {drop * 27} {-(drop * 37 % 60)} l -70 620"/> }
  </g>
}
