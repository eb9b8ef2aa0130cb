fn notes(settings: Settings) -> Text { Hen.all.map(hen => settings.note_name(hen)).join(" ") }

expect notes(Settings {}) == "D5 C5 A4 G4 E4 D4 C4"
expect notes(Settings { scale: :blues, tonic: :a }) == "A4 G4 E4 E♭4 D4 C4 A3"
expect Settings {}.hertz(:olive) == 440.0

test "a higher row always has a higher note" {
  settings = Settings { scale: Scale.all[each(0..Scale.all.size)] }
  for row in 1..Hen.all.size {
    expect settings.pitch(Hen.all[row - 1]) > settings.pitch(Hen.all[row])
  }
}
