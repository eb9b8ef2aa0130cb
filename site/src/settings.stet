// What a person can choose about the sound.
import json { Json }
import ./hens { Hen }

// `semitones` has a note for each hen, from the bottom row up, counted from the key's first note.
pub table Scale    | title: Str         | semitones: [Int; 7] {
  pentatonic       | "Major pentatonic" | [0, 2, 4, 7, 9, 12, 14]
  minor_pentatonic | "Minor pentatonic" | [0, 3, 5, 7, 10, 12, 15]
  major            | "Major"            | [0, 2, 4, 5, 7, 9, 11]
  dorian           | "Dorian"           | [0, 2, 3, 5, 7, 9, 10]
  blues            | "Blues"            | [0, 3, 5, 6, 7, 10, 12]
  hirajoshi        | "Hirajoshi"        | [0, 2, 3, 7, 8, 12, 14]
  hijaz            | "Hijaz"            | [0, 1, 4, 5, 7, 8, 10]
  whole_tone       | "Whole tone"       | [0, 2, 4, 6, 8, 10, 12]
}

pub table Tonic | title: Str {
  c             | "C"
  d_flat        | "D♭"
  d             | "D"
  e_flat        | "E♭"
  e             | "E"
  f             | "F"
  f_sharp       | "F♯"
  g             | "G"
  a_flat        | "A♭"
  a             | "A"
  b_flat        | "B♭"
  b             | "B"
}

pub table Voice | title: Str {
  cluck         | "Cluck"
  peep          | "Peep"
  coo           | "Coo"
  banjo         | "Banjo"
  marimba       | "Marimba"
  bell          | "Bell"
}

pub const slowest = 60
pub const fastest = 300

// In beats a minute.
pub type Tempo = Int where slowest <= it <= fastest
pub type Percent = Int where 0 <= it <= 100

pub data Settings {
  scale: Scale = :pentatonic,
  tonic: Tonic = :c,
  voices: [Voice; 7] = [:peep, :cluck, :cluck, :banjo, :cluck, :coo, :cluck],
  tempo: Tempo = 150,
  volume: Percent = 80,
}

pub Scale is Json
pub Tonic is Json
pub Voice is Json
pub Settings is Json

// Her note's MIDI number, where 60 is middle C. The keys from G up begin below middle C, so that
// none is shrill.
pub fn Settings.pitch(self, hen: Hen) -> Int {
  lowest = Int(@tonic) + (if Int(@tonic) < Int(Tonic.g) { 60 } else { 48 })
  lowest + @scale.semitones[Hen.all.size - 1 - Int(hen)]
}

pub fn Settings.hertz(self, hen: Hen) -> F64 { 440.0 * (F64(@pitch(hen) - 69) / 12.0).exp2() }

// Each note's degree, in the order of `semitones`. The key's own letter is the first degree.
table degrees(scale: Scale) -> [Int; 7] {
  :pentatonic or :hirajoshi   => [1, 2, 3, 5, 6, 8, 9]
  :minor_pentatonic           => [1, 3, 4, 5, 7, 8, 10]
  :major or :dorian or :hijaz => [1, 2, 3, 4, 5, 6, 7]
  :blues                      => [1, 3, 4, 5, 5, 7, 8]
  :whole_tone                 => [1, 2, 3, 4, 5, 6, 8]
}

const naturals: [Tonic; 7] = [:c, :d, :e, :f, :g, :a, :b]

// An octave's number goes with the letter, so C♭5 is the same note as B4.
pub fn Settings.note_name(self, hen: Hen) -> Text {
  pitch = @pitch(hen)
  first =
    naturals.find_where(it => @tonic.title.starts_with(it.title)) else panic("a key has no letter")
  letter = naturals[(first + degrees(@scale)[Hen.all.size - 1 - Int(hen)] - 1) % naturals.size]
  for (sign, semitones) in [("♭", -1), ("", 0), ("♯", 1)] {
    natural = pitch - semitones
    if natural % 12 == Int(letter) { return "{letter.title}{sign}{natural / 12 - 1}" }
  }

  // Her degree would need a double sharp or flat.
  "{Tonic.all[pitch % 12].title}{pitch / 12 - 1}"
}

pub fn Settings.voice(self, hen: Hen) -> Voice { @voices[Int(hen)] }
