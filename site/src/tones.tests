import ./ears { loudness, pitch_of }

// All of a tone on the A above middle C, whose MIDI number is 69.
fn samples_of(timbre: Timbre) -> List<F64> {
  var tone = Tone(timbre, 440.0, 0.4), noise = signal.Noise(), samples = List<F64>()
  while not tone.is_over() { samples.push(tone.next(noise.next())) }
  samples
}

fn any_note() -> Timbre {
  timbres = Voice.all.map(voice => Timbre.hen(voice)) + [:squawk, :growl(0.0), :growl(1.0), :song]
  timbres[each(0..timbres.size)]
}

test "every voice is in tune, and the growl is the same note two octaves down" {
  timbre = any_note()
  expect pitch_of(samples_of(timbre)[3000..11_000]) == (if timbre is :growl(_) { 45 } else { 69 })
}

test "the voices are about as loud as each other, and begin and end without a click" {
  samples = samples_of(any_note())
  expect 0.2 < loudness(samples[..9600]) < 0.5
  expect samples[0].abs() < 0.01 and samples[samples.size - 1].abs() < 0.01
}
