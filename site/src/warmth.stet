// How warm the egg is. It holds its heat as long as one beat in three has a sound.

pub const warmest = 24

// Below this the egg is cool, so a warm one can go eight empty beats before anything is muffled.
const snug = 16

pub type Warmth = Int where 0 <= it <= warmest

pub fn after_beat(warmth: Warmth, is_empty: Bool) -> Warmth {
  if is_empty { max(warmth - 1, 0) } else { min(warmth + 2, warmest) }
}

// How muffled everything is, from 0 for not at all to 1 for a cold egg.
pub fn chill(warmth: Warmth) -> F64 { F64(max(snug - warmth, 0)) / F64(snug) }

expect chill(24) == 0.0 and chill(16) == 0.0 and chill(8) == 0.5 and chill(0) == 1.0

pub proof fn each_degree_below_16_muffles_more(warmth: Warmth, colder: Warmth) {
  claim (chill(warmth) == 0.0) == (warmth >= 16) and 0.0 <= chill(warmth) <= 1.0
  claim if colder < warmth <= 16 { chill(colder) > chill(warmth) }
}

// A new egg has 24 degrees, so with a sound in every three beats, this goes on for good.
pub proof fn one_sound_in_three_beats_keeps_a_warm_egg_clear(warmth: Warmth, is_empty: [Bool; 3]) {
  require warmth >= 22 and is_empty.has(false)

  spec first = after_beat(warmth, is_empty[0])
  spec second = after_beat(first, is_empty[1])
  spec third = after_beat(second, is_empty[2])
  claim first >= 16 and second >= 16 and third >= 22
}
