// Draws a bunch in the color of its ripeness.
import ../rules/ripening { Ripeness, Stage, points_per_stage, stage_at }

pub data Peel { hue: Int, saturation: Int, lightness: Int }

// A stage's first and last colors. There's a small step between stages, so that they can be told
// apart at a glance.
table peels_of(stage: Stage) -> (Peel, Peel) {
  :green   => (Peel { hue: 118, saturation: 44, lightness: 38 }, Peel { hue: 98, saturation: 52, lightness: 43 })
  :turning => (Peel { hue: 80, saturation: 58, lightness: 49 }, Peel { hue: 66, saturation: 68, lightness: 54 })
  :yellow  => (Peel { hue: 52, saturation: 96, lightness: 60 }, Peel { hue: 46, saturation: 98, lightness: 56 })
  :spotted => (Peel { hue: 39, saturation: 86, lightness: 53 }, Peel { hue: 29, saturation: 62, lightness: 40 })
  :spoiled => (Peel { hue: 22, saturation: 30, lightness: 22 }, Peel { hue: 22, saturation: 30, lightness: 22 })
}

pub fn peel_at(ripeness: Ripeness) -> Peel {
  (first, last) = peels_of(stage_at(ripeness))
  progress = ripeness % points_per_stage
  Peel {
    hue: between(first.hue, last.hue, progress),
    saturation: between(first.saturation, last.saturation, progress),
    lightness: between(first.lightness, last.lightness, progress),
  }
}

fn between(first: Int, last: Int, progress: Int) -> Int {
  first + (last - first) * progress / points_per_stage
}

// It's centered on the origin, and is about 90 wide and 100 high.
pub view Bunch(ripeness: Ripeness) {
  live peel = peel_at(ripeness)
  live is_spotted = Int(stage_at(ripeness)) >= Int(Stage.spotted)

  <g
    class="bunch"
    fill="hsl({@peel.hue} {@peel.saturation}% {@peel.lightness}%)"
    stroke="hsl({@peel.hue} {@peel.saturation}% {@peel.lightness * 2 / 5}%)"
  >
    <path class="stalk" d="M -4 20 V -34 Q -4 -46 4 -53 L 12 -47 Q 5 -42 5 -33 V 20 Z"/>
    <g transform="translate(0 -6)"><Tier is_spotted={@is_spotted}/></g>
    <g transform="translate(0 17) scale(0.94)"><Tier is_spotted={@is_spotted}/></g>
    <g transform="translate(0 38) scale(0.78 0.86)"><Tier is_spotted={@is_spotted}/></g>
  </g>
}

// On the stalk, bananas grow in rings and curve upward.
view Tier(is_spotted: Bool) {
  <g transform="scale(1.1 1)"><Finger is_spotted={is_spotted}/></g>
  <g transform="scale(-1.1 1)"><Finger is_spotted={is_spotted}/></g>
  <g transform="translate(-2 6) rotate(-17) scale(0.95)"><Finger is_spotted={is_spotted}/></g>
  <g transform="translate(2 6) rotate(17) scale(-0.95 0.95)"><Finger is_spotted={is_spotted}/></g>
  <g transform="translate(-4 9) rotate(-52) scale(0.8 0.9)"><Finger is_spotted={is_spotted}/></g>
}

view Finger(is_spotted: Bool) {
  <path d="M 0 2 C 16 15 45 6 40 -25 L 36 -27 C 28 -11 16 -7 0 -4 Z"/>
  <path class="shine" d="M 11 1 Q 29 1 35 -14"/>
  <path class="tip" d="M 38 -25 l 0.5 -3"/>
  if is_spotted {
    <path class="freckles" d="M 16 3 h 0.1 M 23 -3 h 1 M 30 -3 h 0.1 M 34 -12 v -1"/>
  }
}

// A bunch by itself, for use outside the picture of the depot.
pub view BunchIcon(ripeness: Ripeness, ...svg) {
  <svg viewBox="-50 -56 100 112" aria-hidden="true" ...><Bunch ripeness={ripeness}/></svg>
}
