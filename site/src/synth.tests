import ./ears { hertz_of, loudness, pitch_of, strength }
import ./egg { Egg }
import ./sequencer { Change }
import ./sessions { random_session }
import ./settings { Settings }
import ./tunes { Tune }

// At the usual tempo, a beat is 150 blocks of 128 samples.
const beat_blocks = 150

fn playing(start: Egg, chosen: Settings = Settings {}) -> Synth {
  var synth = Synth(Sequencer(start, chosen))
  synth.obey(:play)
  synth
}

type Side = left | right

// One channel of the next blocks.
fn listen(edit synth: Synth, blocks: Size, side: Side = :left) -> List<F64> {
  var heard = List<F64>(), block = List.filled(256, F32(0.0))
  for _ in 0..blocks {
    synth.fill(edit block)
    for frame in 0..128 { heard.push(F64(block[2 * frame + Int(side)])) }
  }

  heard
}

fn after(beats: Size, take start: Egg) -> Egg {
  for _ in 0..beats { _ = start.step() }
  start
}

fn first_beat(start: Egg, chosen: Settings = Settings {}, side: Side = :left) -> List<F64> {
  var synth = playing(start, chosen: chosen)
  listen(edit synth, beat_blocks, side: side)
}

fn full_egg() -> Egg { Egg(Hen.all.flat_map(hen => hen.row())) }

test "a chalked cell sounds on the very sample of its beat, however much is edited meanwhile" {
  var synth = playing(Egg([Hen.olive.cell_on(2)])), heard = List<F64>()
  for block in 0..3 * beat_blocks {
    synth.obey(:change(:mark(Hen.iris.cell_on(9), block % 2 == 0)))
    synth.obey(:change(:nudge(:olive, :left)))
    synth.obey(:change(:nudge(:olive, :right)))
    synth.obey(:change(:voice(:iris, :bell)))
    heard.extend(listen(edit synth, 1))
  }

  expect heard.find_where(sample => sample.abs() > 1.0e-9) == 38_400
  expect pitch_of(heard[38_400..]) == 69
}

test "the scale, the key and the volume are heard" {
  olive = Egg([Hen.olive.cell_on(0)])
  expect pitch_of(first_beat(olive, chosen: Settings { scale: :major, tonic: :e })) == 71
  expect loudness(first_beat(olive, chosen: Settings { volume: 0 })) == 0.0
}

test "a cracked cell growls its hen's note" {
  cracked = after(9, Egg([Hen.olive.cell_on(0), Hen.iris.cell_on(0)]))
  expect pitch_of(first_beat(cracked)) == 69 - 24
}

// The usual scale, from the top row down.
const pitches = [74, 72, 69, 67, 64, 62, 60]

// A throat takes a moment to slide onto its note.
fn steady_part(start: Egg) -> List<F64> { first_beat(start)[4000..12_000] }

test "each row clucks, growls and sings on its own note" {
  row = each(0..7)
  chalk = Set.of([Hen.all[row].cell_on(0)])
  hatched = Set.of(Hen.mabel.row() + Hen.iris.row())
  expect pitch_of(steady_part(Egg.restore(chalk, Set(), 0, 24))) == pitches[row]
  expect pitch_of(steady_part(Egg.restore(chalk, chalk, 0, 24))) == pitches[row] - 24
  expect pitch_of(steady_part(Egg.restore(chalk, hatched, 0, 24))) == pitches[row]
}

test "no call is lost in the mix" {
  clash = Egg([Hen.olive.cell_on(0), Hen.iris.cell_on(0)])
  for egg in [Egg([Hen.olive.cell_on(0)]), clash, growling(1), after(21, full_egg())] {
    expect loudness(first_beat(egg)[..9600]) > 0.05
  }
}

test "in a clash, the two hens squawk their own notes and no other row's" {
  row = each(0..7)
  rivals = [row, (row + 3) % 7]
  heard = steady_part(Egg(rivals.map(it => Hen.all[it].cell_on(0))))
  for other, pitch in pitches {
    amount = strength(heard, hertz_of(pitch))
    expect if rivals.has(other) { amount > 0.02 } else { amount < 0.01 }
  }
}

test "a scale, key or voice that's chosen while it plays is heard on the next note" {
  var synth = playing(Egg([Hen.olive.cell_on(1)]))
  _ = listen(edit synth, beat_blocks)
  for choice in [Change.scale(:blues), :tonic(:f), :voice(:olive, :marimba)] {
    synth.obey(:change(choice))
  }

  expect pitch_of(listen(edit synth, beat_blocks)) == 72
  expect synth.ringing.map(it => it.tone.timbre) == [:hen(:marimba)]
}

test "a cold egg is quieter and much duller, but not silent" {
  olive = Egg([Hen.olive.cell_on(0)])
  side = each(Side.left, Side.right)
  (warm, cold) = (first_beat(olive, side: side), first_beat(after(90, olive), side: side))
  expect 0.1 < loudness(cold) / loudness(warm) < 0.6
  expect strength(cold, 1760.0) / strength(warm, 1760.0) < 0.1
}

// At the top tempo, a beat is 75 blocks, and Olive's row has nine of them.
const quick = Settings { tempo: 300 }

// Plays some laps of Olive's row, and gives the first beat of the last.
fn last_lap(edit synth: Synth, laps: Size, side: Side) -> List<F64> {
  _ = listen(edit synth, (laps - 1) * 9 * 75)
  listen(edit synth, 9 * 75, side: side)[..75 * 128]
}

test "an egg is muffled as it cools, and clears as it's warmed" {
  side = each(Side.left, Side.right)
  var synth = playing(Egg([Hen.olive.cell_on(0)]), chosen: quick)
  warm = strength(last_lap(edit synth, 1, side), 1760.0)

  // Each lap loses six degrees, so the fifth begins with none.
  expect strength(last_lap(edit synth, 4, side), 1760.0) / warm < 0.1
  for step in 1..7 { synth.obey(:change(:mark(Hen.olive.cell_on(step), true))) }
  expect 0.95 < strength(last_lap(edit synth, 3, side), 1760.0) / warm < 1.05
}

test "the volume follows its slider while it plays, and half of it is a quarter as strong" {
  side = each(Side.left, Side.right)
  var synth = playing(Egg(Hen.olive.row()[..5]), chosen: Settings { ..quick, volume: 100 })
  full = loudness(last_lap(edit synth, 1, side))
  for (volume, share) in [(50, 0.25), (0, 0.0), (100, 1.0)] {
    synth.obey(:change(:volume(volume)))
    expect (loudness(last_lap(edit synth, 2, side)) / full - share).abs() < 0.001
  }
}

test "a note that's turned down fades in about a tenth of a second, and doesn't click" {
  var steady = playing(Egg([Hen.mabel.cell_on(0)]))
  _ = listen(edit steady, 10)
  var faded = copy steady
  faded.obey(:change(:volume(0)))
  (loud, soft) = (listen(edit steady, 60), listen(edit faded, 60))
  expect loudness(soft[..128]) / loudness(loud[..128]) > 0.9
  expect loudness(soft[4800..]) / loudness(loud[4800..]) < 0.4
}

// Olive's first cell is cracked, and is the only chalk.
fn growling(cracks: Size) -> Egg {
  cells = Hen.olive.row() + Hen.iris.row()
  Egg.restore(Set.of(cells[..1]), Set.of(cells[..cracks]), 0, 24)
}

test "a big dragon growls louder and for longer than a small one" {
  var small = playing(growling(1)), big = playing(growling(20))
  (yelp, roar) = (listen(edit small, 2 * beat_blocks), listen(edit big, 2 * beat_blocks))
  expect loudness(roar[..9600]) > 1.2 * loudness(yelp[..9600])
  expect loudness(roar[36_000..]) > 5.0 * loudness(yelp[36_000..])
}

test "the dragon holds its note for longer at a slow tempo" {
  var slow = playing(growling(1), chosen: Settings { tempo: 60 })
  var fast = playing(growling(1), chosen: quick)
  (long, short) = (listen(edit slow, 300), listen(edit fast, 300))
  expect loudness(long[30_000..]) > 5.0 * loudness(short[30_000..])
}

test "the dragon grows with the cracks that are made while it plays" {
  var synth = playing(full_egg(), chosen: quick)
  _ = listen(edit synth, 18 * 75 + 1)
  newest = synth.ringing.last_where(it => it.tone.timbre is :growl(_)) else panic("none growls")
  expect newest.tone.timbre is :growl(size) and 17.5 < size * 21.0 < 18.5
}

// What's left of one cluck, a little after it has ended.
fn echo(cracks: Size) -> F64 {
  var egg = growling(cracks)
  egg.mark(Hen.olive.cell_on(0), false)
  egg.mark(Hen.dot.cell_on(0), true)
  var synth = playing(egg)
  loudness(listen(edit synth, 2 * beat_blocks)[24_000..])
}

test "a big dragon's room echoes for longer" { expect echo(20) > 10.0 * echo(1) and echo(1) > 0.0 }

test "a call comes from its own side of the egg" {
  (step, near, far) = each((0, Side.left, Side.right), (8, Side.right, Side.left))
  egg = after(step, Egg([Hen.olive.cell_on(step)]))
  expect 2.0 < loudness(first_beat(egg, side: near)) / loudness(first_beat(egg, side: far)) < 4.0
}

fn timbres(start: Egg) -> List<Timbre> {
  var synth = playing(start)
  _ = listen(edit synth, 1)
  synth.ringing.map(it => it.tone.timbre)
}

test "each call has its own sound, and there are no others" {
  expect timbres(Egg([])).is_empty()
  expect timbres(Egg([Hen.mabel.cell_on(0)])) == [:hen(:banjo)]
  expect timbres(Egg([Hen.mabel.cell_on(0), Hen.iris.cell_on(0)])) == [:squawk, :crack, :squawk]
  expect timbres(after(21, full_egg())) == List.filled(7, Timbre.song)
}

test "a tone plays to its end, and is then let go" {
  var synth = playing(Egg([Hen.mabel.cell_on(0)]))

  // A banjo rings for 0.9 seconds, which is 337 blocks and a half.
  _ = listen(edit synth, 337)
  expect synth.ringing.size == 1
  _ = listen(edit synth, 1)
  expect synth.ringing.is_empty()
}

test "a hen tries out a new voice while it's paused" {
  var synth = Synth(Sequencer(Egg([]), Settings {}))
  synth.obey(:change(:voice(:olive, :marimba)))
  expect pitch_of(listen(edit synth, 60)) == 69
}

test "the busiest egg at full volume stays short of clipping" {
  var synth = playing(after(14, full_egg()), chosen: Settings { tempo: 300, volume: 100 })
  heard = listen(edit synth, 4 * beat_blocks, side: each(Side.left, Side.right))
  expect heard.all(sample => sample.abs() < 0.97) and 0.2 < loudness(heard) < 0.5
}

fn replaying(life: Life, from: Int) -> Synth {
  var synth = Synth(replay.open_at(life, from, 80), replaying: life)
  synth.obey(:play)
  synth
}

// The tones that start from now until a number of beats are over, each with its sample.
fn tones_of(edit synth: Synth, beats: Int) -> List<(Int, Timbre, F64)> {
  var found = List<(Int, Timbre, F64)>(), frame = List.filled(2, F32(0.0)), at = 0
  last = synth.sequencer.scene.egg.next_beat + beats
  while synth.sequencer.scene.is_playing and synth.sequencer.scene.egg.next_beat < last {
    synth.ringing.clear()
    synth.fill(edit frame)
    for it in synth.ringing { found.push((at, it.tone.timbre, it.tone.hertz)) }
    at += 1
  }

  found
}

test "a replayed beat has the tones that it first had, whatever was changed just after it" {
  session = random_session(after(12, Tune.squabble.egg()), 8, each(1, 2, 3))
  from = each(0, 5)
  var again = replaying(session.life, from)
  for scene in session.scenes[from..8] {
    var first = playing(scene.egg, chosen: scene.settings)
    (wanted, heard) = (tones_of(edit first, 1), tones_of(edit again, 1))

    // A growl's size glides to that of the egg.
    expect heard.map(it => it.2) == wanted.map(it => it.2)
    for index, tone in heard {
      expect tone.1 == wanted[index].1 or (tone.1, wanted[index].1) is (:growl(_), :growl(_))
    }
  }

  expect tones_of(edit again, 1).is_empty() and not again.sequencer.scene.is_playing
}

test "in a replay, the gap before each beat goes by that beat's tempo" {
  var life = Life {}
  life.remember(Egg([Hen.bertha.cell_on(0)]), Settings { tempo: 120 }, 4)
  later = Settings { tempo: 60, tonic: :d, voices: [:bell; 7] }
  life.remember(life.egg_at(4), later, 3)
  var synth = replaying(life, 0)

  // That's 4.5 seconds.
  expect tones_of(edit synth, 8)
    == [(0, :hen(:cluck), hertz_of(60)), (216_000, :hen(:bell), hertz_of(62))]
}
