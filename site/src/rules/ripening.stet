// How ripe a bunch is, and how fast that changes.

pub const points_per_stage = 1000
pub const fully_spoiled = 4 * points_per_stage

// More gas than this makes no difference to a bunch.
pub const saturating_gas = 800

pub type Ripeness = Int where 0 <= it <= fully_spoiled

// Ethylene, in tenths of a part per million.
pub type Gas = Size

// Degrees Celsius.
pub type Warmth = Int where 10 <= it <= 35

// `gas` is what a bunch gives off in an hour.
pub table Stage | label: Str | letter: Str | gas: Gas {
  green         | "Green"    | "G"         | 0
  turning       | "Turning"  | "T"         | 140
  yellow        | "Yellow"   | "Y"         | 450
  spotted       | "Spotted"  | "S"         | 350
  spoiled       | "Spoiled"  | "×"         | 0
}

pub table stage_at(ripeness: Ripeness) -> Stage {
  0..=999     => :green
  1000..=1999 => :turning
  2000..=2999 => :yellow
  3000..=3999 => :spotted
  else        => :spoiled
}

// Each stage lasts for as many points as the last.
claim every ripeness: Ripeness { Int(stage_at(ripeness)) == ripeness / points_per_stage }

// A bunch gives off gas from when it turns until it spoils, and a yellow one gives the most.
claim every stage: Stage {
  (stage.gas > 0) == (stage is :turning | :yellow | :spotted) and stage.gas <= Stage.yellow.gas
}

// The points of ripeness that a bunch gains in an hour.
pub fn speed(gas: Gas, warmth: Warmth) -> Int {
  claim 1 <= result <= 75

  (240 + min(gas, saturating_gas)) * (warmth - 6) / 400
}

pub fn after_an_hour(ripeness: Ripeness, gas: Gas, warmth: Warmth) -> Ripeness {
  claim result > ripeness or result == fully_spoiled

  min(ripeness + speed(gas, warmth), fully_spoiled)
}

pub proof fn gas_hurries(less: Gas, more: Gas, warmth: Warmth) {
  claim if less <= more { speed(less, warmth) <= speed(more, warmth) }
  claim if less + 100 <= more <= saturating_gas { speed(less, warmth) < speed(more, warmth) }
}

pub proof fn warmth_hurries(gas: Gas, cooler: Warmth, warmer: Warmth) {
  claim if cooler <= warmer { speed(gas, cooler) <= speed(gas, warmer) }
  claim if cooler + 2 <= warmer { speed(gas, cooler) < speed(gas, warmer) }
}
