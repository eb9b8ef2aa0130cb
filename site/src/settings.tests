fn notes(settings: Settings) -> Text { Hen.all.map(hen => settings.note_name(hen)).join(" ") }

expect notes(Settings {}) == "D5 C5 A4 G4 E4 D4 C4"
expect notes(Settings { scale: :blues, tonic: :a }) == "A4 G4 E4 E♭4 D4 C4 A3"
expect Settings {}.hertz(:olive) == 440.0

// From the bottom row up. A new scale has to be spelled here before the tests will compile.
table spelled_in_c(scale: Scale) -> Str {
  :pentatonic       => "Major pentatonic: C4 D4 E4 G4 A4 C5 D5"
  :minor_pentatonic => "Minor pentatonic: C4 E♭4 F4 G4 B♭4 C5 E♭5"
  :major            => "Major: C4 D4 E4 F4 G4 A4 B4"
  :dorian           => "Dorian: C4 D4 E♭4 F4 G4 A4 B♭4"
  :blues            => "Blues: C4 E♭4 F4 F♯4 G4 B♭4 C5"
  :hirajoshi        => "Hirajoshi: C4 D4 E♭4 G4 A♭4 C5 D5"
  :hijaz            => "Hijaz: C4 D♭4 E4 F4 G4 A♭4 B♭4"
  :whole_tone       => "Whole tone: C4 D4 E4 F♯4 A♭4 B♭4 C5"
}

test "each scale has the notes that its name means" {
  for scale in Scale.all {
    rising = Hen.all.reversed().map(hen => Settings { scale }.note_name(hen)).join(" ")
    expect "{scale.title}: {rising}" == spelled_in_c(scale)
  }
}

test "each key puts the bottom row on its own note, at concert pitch" {
  lowest = Tonic.all.map(tonic => "{tonic.title} {Settings { tonic }.hertz(:bertha).to_fixed(1)}")
  expect lowest[..6] == ["C 261.6", "D♭ 277.2", "D 293.7", "E♭ 311.1", "E 329.6", "F 349.2"]
  expect lowest[6..] == ["F♯ 370.0", "G 196.0", "A♭ 207.7", "A 220.0", "B♭ 233.1", "B 246.9"]
}

test "a key moves all the rows alike" (chosen: Settings, hen: Hen) {
  in_c = Settings { scale: chosen.scale }
  expect chosen.pitch(hen) - chosen.pitch(:bertha) == in_c.pitch(hen) - 60
}

test "a higher row always has a higher note" {
  settings = Settings { scale: Scale.all[each(0..Scale.all.size)] }
  for row in 1..Hen.all.size {
    expect settings.pitch(Hen.all[row - 1]) > settings.pitch(Hen.all[row])
  }
}
