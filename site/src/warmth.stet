// How warm the egg is. It holds its heat as long as one beat in three has a sound.

pub const warmest = 24

// Below this the egg is cool, so a warm one can go eight empty beats before anything is muffled.
const snug = 16

pub type Warmth = Int where 0 <= it <= warmest

pub fn after_beat(warmth: Warmth, is_empty: Bool) -> Warmth {
  if is_empty { max(warmth - 1, 0) } else { min(warmth + 2, warmest) }
}

// How muffled everything is, from 0 for not at all to 1 for a cold egg.
pub fn chill(warmth: Warmth) -> F64 { F64(max(snug - warmth, 0)) / F64(snug) }

expect chill(24) == 0.0 and chill(16) == 0.0 and chill(8) == 0.5 and chill(0) == 1.0
