// Draws a rider, standing by a bicycle that has a pole for bunches over its back wheel.
import ../rules/market { Rider }

table Outfit | shirt: Literal | trousers: Literal | hat: Literal | has_headwrap: Bool {
  coral      | "#ef6351"      | "#27408b"         | "#ffd23f"    | true
  sky        | "#2f9fd8"      | "#33302e"         | "#f4efe2"    | false
  ochre      | "#f2b134"      | "#2c5545"         | "#c23b3b"    | false
  violet     | "#8d5cc6"      | "#e2833a"         | "#35c2a5"    | true
  white      | "#f4efe2"      | "#4b4f6b"         | "#2c6e3c"    | false
  teal       | "#16a394"      | "#a62c55"         | "#f2789f"    | true
}

pub view Cyclist(rider: Rider) {
  live outfit = Outfit.all[Int(rider)]

  <svg viewBox="0 0 300 130" aria-hidden="true">
    <ellipse class="shadow" cx="170" cy="125" rx="112" ry="4"/>
    <g transform="translate(112 96)"><Wheel/></g>
    <g transform="translate(244 96)"><Wheel/></g>
    <path class="leg far" stroke={@outfit.trousers} d="M 172 56 L 180 88 L 166 120"/>
    <path
      class="frame"
      d="M 112 96 L 170 64 H 231 L 182 98 H 112 M 182 98 L 167 58 M 244 96 L 227 50 l -9 -3"
    />
    <path class="pole" d="M -13 22 L 168 22 M 146 22 L 150 74 M 76 22 L 110 94"/>
    <path class="leg" stroke={@outfit.trousers} d="M 172 56 L 200 72 L 189 100"/>
    <path class="shoes" d="M 186 104 h 13 M 163 123 h 13"/>
    <path class="shirt" stroke={@outfit.shirt} d="M 173 52 L 187 33"/>
    <path class="arm" d="M 189 34 L 203 47 L 220 47"/>
    <circle class="head" cx="195" cy="17" r="9.5"/>
    if @outfit.has_headwrap {
      <path
        fill={@outfit.hat}
        d="M 185 19 Q 174 12 179 4 Q 190 -3 201 5 L 204 12 Q 192 11 185 19 Z"
      />
    } else {
      <path fill={@outfit.hat} d="M 185 15 Q 185 4 196 5 Q 203 6 204 11 H 213 V 14 Z"/>
    }
  </svg>
}

view Wheel() {
  <circle class="tire" r="27"/>
  <path class="spokes" d="M -26 0 H 26 M 0 -26 V 26 M -18 -18 L 18 18 M -18 18 L 18 -18"/>
}
