fn notes(settings: Settings) -> Text { Hen.all.map(hen => settings.note_name(hen)).join(" ") }

expect notes(Settings {}) == "D5 C5 A4 G4 E4 D4 C4"
expect notes(Settings { scale: :blues, tonic: :a }) == "A4 G4 E4 E♭4 D4 C4 A3"
expect Settings {}.hertz(:olive) == 440.0

// From the bottom row up. A new scale has to be spelled here before the tests will compile.
table spelled_in_c(scale: Scale) -> Str {
  :pentatonic       => "Major pentatonic: C4 D4 E4 G4 A4 C5 D5"
  :minor_pentatonic => "Minor pentatonic: C4 E♭4 F4 G4 B♭4 C5 E♭5"
  :major            => "Major: C4 D4 E4 F4 G4 A4 B4"
  :dorian           => "Dorian: C4 D4 E♭4 F4 G4 A4 B♭4"
  :blues            => "Blues: C4 E♭4 F4 G♭4 G4 B♭4 C5"
  :hirajoshi        => "Hirajoshi: C4 D4 E♭4 G4 A♭4 C5 D5"
  :hijaz            => "Hijaz: C4 D♭4 E4 F4 G4 A♭4 B♭4"
  :whole_tone       => "Whole tone: C4 D4 E4 F♯4 G♯4 A♯4 C5"
}

fn rising(scale: Scale, tonic: Tonic) -> Text {
  Hen.all.reversed().map(hen => Settings { scale, tonic }.note_name(hen)).join(" ")
}

test rising {
  :major, :e                 => "E4 F♯4 G♯4 A4 B4 C♯5 D♯5"
  :major, :d_flat            => "D♭4 E♭4 F4 G♭4 A♭4 B♭4 C5"
  :major, :f_sharp           => "F♯4 G♯4 A♯4 B4 C♯5 D♯5 E♯5"
  :pentatonic, :b            => "B3 C♯4 D♯4 F♯4 G♯4 B4 C♯5"
  :dorian, :a_flat           => "A♭3 B♭3 C♭4 D♭4 E♭4 F4 G♭4"
  :minor_pentatonic, :d_flat => "D♭4 F♭4 G♭4 A♭4 C♭5 D♭5 F♭5"
  :blues, :e_flat            => "E♭4 G♭4 A♭4 A4 B♭4 D♭5 E♭5"
  :hijaz, :d_flat            => "D♭4 D4 F4 G♭4 A♭4 A4 C♭5"
  :whole_tone, :f_sharp      => "F♯4 G♯4 A♯4 B♯4 D5 E5 F♯5"
}

// A name's letter, counted from C, and its MIDI number.
fn read_name(name: Str) -> (Int, Int) {
  letter = "CDEFGAB".bytes.find(name[0]) else panic("{name} has no letter")
  octave = Int(name[name.size - 1] - '0')
  sign = if name.contains("♯") { 1 } else if name.contains("♭") { -1 } else { 0 }
  (letter, 12 * (octave + 1) + [0, 2, 4, 5, 7, 9, 11][letter] + sign)
}

test "in every scale and key, a name says the note that's played, on the letter of its degree" {
  settings = Settings { scale: Scale.all[each(0..Scale.all.size)], tonic: Tonic.all[each(0..12)] }
  first = read_name("{settings.tonic.title}4").0
  for hen in Hen.all {
    name = settings.note_name(hen)
    (letter, pitch) = read_name(name)
    expect pitch == settings.pitch(hen)

    // It's as many letters above the key's as it is in C, unless that's two semitones off.
    wanted = (first + read_name(Settings { ..settings, tonic: :c }.note_name(hen)).0) % 7
    off = (pitch - [0, 2, 4, 5, 7, 9, 11][wanted]) % 12
    expect if off == 2 or off == 10 { name.size == 2 } else { letter == wanted }
  }
}

test "each scale has the notes that its name means" {
  for scale in Scale.all {
    expect "{scale.title}: {rising(scale, :c)}" == spelled_in_c(scale)
  }
}

test "each key puts the bottom row on its own note, at concert pitch" {
  lowest = Tonic.all.map(tonic => "{tonic.title} {Settings { tonic }.hertz(:bertha).to_fixed(1)}")
  expect lowest[..6] == ["C 261.6", "D♭ 277.2", "D 293.7", "E♭ 311.1", "E 329.6", "F 349.2"]
  expect lowest[6..] == ["F♯ 370.0", "G 196.0", "A♭ 207.7", "A 220.0", "B♭ 233.1", "B 246.9"]
}

test "a key moves all the rows alike" (chosen: Settings, hen: Hen) {
  in_c = Settings { scale: chosen.scale }
  expect chosen.pitch(hen) - chosen.pitch(:bertha) == in_c.pitch(hen) - 60
}

test "a higher row always has a higher note" {
  settings = Settings { scale: Scale.all[each(0..Scale.all.size)] }
  for row in 1..Hen.all.size {
    expect settings.pitch(Hen.all[row - 1]) > settings.pitch(Hen.all[row])
  }
}
