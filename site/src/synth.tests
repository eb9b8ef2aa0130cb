import ./ears { loudness, pitch_of, strength }
import ./egg { Egg }
import ./settings { Settings }

// At the usual tempo, a beat is 150 blocks of 128 samples.
const beat_blocks = 150

fn playing(start: Egg, chosen: Settings = Settings {}) -> Synth {
  var synth = Synth(Sequencer(start, chosen))
  synth.obey(:play)
  synth
}

// The left channel of the next blocks.
fn listen(edit synth: Synth, blocks: Size) -> List<F64> {
  var heard = List<F64>(), block = List.filled(256, F32(0.0))
  for _ in 0..blocks {
    synth.fill(edit block)
    for frame in 0..128 { heard.push(F64(block[2 * frame])) }
  }

  heard
}

fn after(beats: Size, take start: Egg) -> Egg {
  for _ in 0..beats { _ = start.step() }
  start
}

fn first_beat(start: Egg, chosen: Settings = Settings {}) -> List<F64> {
  var synth = playing(start, chosen: chosen)
  listen(edit synth, beat_blocks)
}

fn full_egg() -> Egg { Egg(Hen.all.flat_map(hen => hen.row())) }

test "a chalked cell sounds on the very sample of its beat, however much is edited meanwhile" {
  var synth = playing(Egg([Hen.olive.cell_on(2)])), heard = List<F64>()
  for block in 0..3 * beat_blocks {
    synth.obey(:change(:mark(Hen.iris.cell_on(9), block % 2 == 0)))
    synth.obey(:change(:voice(:iris, :bell)))
    heard.extend(listen(edit synth, 1))
  }

  expect heard.find_where(sample => sample.abs() > 1.0e-9) == 38_400
  expect pitch_of(heard[38_400..]) == 69
}

test "the scale, the key and the volume are heard" {
  olive = Egg([Hen.olive.cell_on(0)])
  expect pitch_of(first_beat(olive, chosen: Settings { scale: :major, tonic: :e })) == 71
  expect loudness(first_beat(olive, chosen: Settings { volume: 0 })) == 0.0
}

test "a cracked cell growls its hen's note" {
  cracked = after(9, Egg([Hen.olive.cell_on(0), Hen.iris.cell_on(0)]))
  expect pitch_of(first_beat(cracked)) == 69 - 24
}

test "a cold egg is quieter and much duller, but not silent" {
  olive = Egg([Hen.olive.cell_on(0)])
  (warm, cold) = (first_beat(olive), first_beat(after(90, olive)))
  expect 0.1 < loudness(cold) / loudness(warm) < 0.6
  expect strength(cold, 1760.0) / strength(warm, 1760.0) < 0.1
}

fn timbres(start: Egg) -> List<Timbre> {
  var synth = playing(start)
  _ = listen(edit synth, 1)
  synth.ringing.map(it => it.tone.timbre)
}

test "each call has its own sound, and there are no others" {
  expect timbres(Egg([])).is_empty()
  expect timbres(Egg([Hen.mabel.cell_on(0)])) == [:hen(:banjo)]
  expect timbres(Egg([Hen.mabel.cell_on(0), Hen.iris.cell_on(0)])) == [:squawk, :crack, :squawk]
  expect timbres(after(21, full_egg())) == List.filled(7, Timbre.song)
}

test "a hen tries out a new voice while it's paused" {
  var synth = Synth(Sequencer(Egg([]), Settings {}))
  synth.obey(:change(:voice(:olive, :marimba)))
  expect pitch_of(listen(edit synth, 60)) == 69
}

test "the busiest egg at full volume stays short of clipping" {
  var synth = playing(after(14, full_egg()), chosen: Settings { tempo: 300, volume: 100 })
  heard = listen(edit synth, 4 * beat_blocks)
  expect heard.all(sample => sample.abs() < 0.97) and 0.2 < loudness(heard) < 0.5
}
