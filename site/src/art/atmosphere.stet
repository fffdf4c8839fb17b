// Draws the gas, the drafts, and the covers that hold them back.
import ../rules/air { Air }
import ../rules/ripening { saturating_gas }
import ../rules/room { Draft, Room, Spot, column_of, spot_count }
import ./layout { spot_width }

pub view Haze(air: Air) {
  <defs>
    <radialGradient id="haze">
      <stop offset="0" stop-color="#e9a0ff" stop-opacity="0.8"/>
      <stop offset="0.55" stop-color="#d27cf5" stop-opacity="0.5"/>
      <stop offset="1" stop-color="#d27cf5" stop-opacity="0"/>
    </radialGradient>
  </defs>
  for spot in 0..spot_count {
    area = layout.of_spot(spot)
    <ellipse
      class="haze"
      cx={area.x + spot_width / 2}
      cy={area.y + 58}
      rx="84"
      ry="68"
      fill="url(#haze)"
      opacity={F64(min(air[spot], saturating_gas)) / F64(saturating_gas)}
    />
  }
}

pub view Drafts(room: Room) {
  for spot in 0..spot_count {
    draft = room.draft_at(spot)
    if draft != :still { <Gust spot={spot} draft={draft}/> }
  }
}

view Gust(spot: Spot, draft: Draft) {
  live area = layout.of_spot(spot)
  live direction = if draft == :leftward { -1 } else { 1 }

  <g
    class="gust {draft.name}"
    transform="translate({@area.x + spot_width / 2} {@area.y}) scale({@direction} 1)"
  >
    <path class="streams" d="M -67 32 q 33 -12 67 0 t 67 0 M -67 94 q 33 10 67 0 t 67 0"/>
    <path d="M 52 54 l 9 9 l -9 9"/>
    if draft == :through { <path d="M 43 54 l 9 9 l -9 9"/> }
  </g>
}

data Tent { key first: Spot, spots: Int }

// Covers that touch along a shelf are drawn as one.
fn tents_in(room: Room) -> List<Tent> {
  var tents = List<Tent>()
  for spot in 0..spot_count {
    if not room.is_covered(spot) { continue }
    if column_of(spot) > 0 and room.is_covered(spot - 1) {
      tents[tents.size - 1].spots += 1
    } else {
      tents.push(Tent { first: spot, spots: 1 })
    }
  }

  tents
}

pub view Tents(room: Room) {
  for tent in tents_in(room) {
    area = layout.of_spot(tent.first)
    right = tent.spots * spot_width
    <g class="tent" data-spots={tent.spots} transform="translate({area.x} {area.y})">
      <path
        class="sheet"
        d="M 3 111 Q 8 60 9 26 Q 10 5 34 5 H {right - 34} Q {right - 10} 5 {right - 9} 26 Q {right - 8} 60 {right - 3} 111 Z"
      />
      <path
        class="folds"
        d="M 26 16 Q 18 50 17 100 M {right - 26} 16 Q {right - 18} 50 {right - 17} 100"
      />
      <path class="hem" d="M 8 106 H {right - 8}"/>
    </g>
  }
}
