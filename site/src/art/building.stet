// The depot's walls, roof, racks and shutters, seen with the front wall taken away.
import ../rules/room { Shutter, Weather, column_count, shelf_count }
import ./layout { interior, spot_height, spot_width }

const wall = 24
const floor_level = interior.y + interior.height

pub view Shell(weather: Weather) {
  <defs>
    <pattern id="bricks" width="64" height="40" patternUnits="userSpaceOnUse">
      <path class="mortar" d="M 0 0.5 H 64 M 0 20.5 H 64 M 16 0 V 20 M 48 20 V 40"/>
    </pattern>
    <pattern id="tin" width="16" height="10" patternUnits="userSpaceOnUse">
      <rect width="16" height="10" fill="#c4573a"/>
      <rect width="6" height="10" fill="#a9452d"/>
    </pattern>
    // The zigzags are after imigongo, Rwanda's art of raised patterns.
    <pattern id="imigongo" y={floor_level} width="40" height="24" patternUnits="userSpaceOnUse">
      <rect width="40" height="24" fill="#241a16"/>
      <path d="M 0 24 L 20 2 L 40 24 Z" fill="#f3e7cf"/>
      <path d="M 9 24 L 20 12 L 31 24 Z" fill="#a9452d"/>
    </pattern>
    <linearGradient id="roof-heat" x2="0" y2="1">
      <stop offset="0" stop-color="#ff8a3c" stop-opacity="0.42"/>
      <stop offset="0.6" stop-color="#ff8a3c" stop-opacity="0"/>
    </linearGradient>
  </defs>
  <rect
    class="wall"
    x={interior.x - wall}
    y={interior.y}
    width={interior.width + 2 * wall}
    height={interior.height}
  />
  <g transform="translate({interior.x} {interior.y})">
    <rect class="back-wall" width={interior.width} height={interior.height}/>
    <rect fill="url(#bricks)" width={interior.width} height={interior.height}/>
    <rect
      fill="url(#roof-heat)"
      width={interior.width}
      height={interior.height}
      opacity={F64(weather.rise - 1) / 3.0}
    />
    <Racks/>
  </g>
  <rect
    fill="url(#imigongo)"
    x={interior.x - wall}
    y={floor_level}
    width={interior.width + 2 * wall}
    height="24"
  />
  <path fill="url(#tin)" d="M 40 116 L 130 66 H 870 L 960 116 Z"/>
  <path class="eaves" d="M 40 117 H 960 M 130 66 H 870"/>
  <rect class="sign" x="370" y="74" width="260" height="33" rx="4"/>
  <text class="sign-words" x="500" y="97">"IBITOKI · IMINEKE"</text>
}

view Racks() {
  for post in 0..=column_count by 2 {
    <rect class="post" x={post * spot_width - 3} width="6" height={interior.height}/>
  }
  for shelf in 1..=shelf_count {
    <rect class="plank" y={shelf * spot_height - 24} width={interior.width} height="24"/>
    <rect class="plank-top" y={shelf * spot_height - 26} width={interior.width} height="4"/>
  }
}

// The flap is hinged at its top, and swings outward.
pub view ShutterFlap(shutter: Shutter, is_open: Bool) {
  live mirror = if shutter.side == :left { "" } else { "translate({layout.width} 0) scale(-1 1)" }

  <g transform="{@mirror} translate({interior.x - wall} {layout.of_shutter(shutter).y + 18})">
    <rect class="opening" width={wall} height="84"/>
    <g class="flap" class.open={is_open}>
      <rect x="-6" y="-2" width={wall + 6} height="88" rx="3"/>
      <path d="M -2 14 l 22 -6 M -2 28 l 22 -6 M -2 42 l 22 -6 M -2 56 l 22 -6 M -2 70 l 22 -6"/>
      <circle cx="-9" cy="74" r="4"/>
    </g>
  </g>
}
