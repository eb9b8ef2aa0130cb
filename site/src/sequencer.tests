import random

fn playing(tempo: Tempo) -> Sequencer {
  var sequencer = Sequencer(Egg([]), Settings { tempo })
  sequencer.obey(:play)
  sequencer
}

// The samples on which beats fall.
fn onsets(edit sequencer: Sequencer, samples: Size) -> List<Int> {
  var found = List<Int>()
  for at in 0..samples {
    if sequencer.pass(1) is not none { found.push(at) }
  }

  found
}

test "the first beat comes at once, and a tempo that doesn't divide evenly doesn't drift" {
  var sequencer = playing(280)
  expect onsets(edit sequencer, 72_001) == [0, 10285, 20571, 30857, 41142, 51428, 61714, 72000]
}

test "a new tempo stretches just what's left of the beat" {
  var sequencer = playing(120)
  _ = onsets(edit sequencer, 12_000)
  sequencer.obey(:change(:tempo(240)))
  expect onsets(edit sequencer, 20_000) == [6000, 18_000]
}

test "a second Play changes nothing" {
  var sequencer = playing(120)
  _ = onsets(edit sequencer, 4000)
  sequencer.obey(:play)
  expect onsets(edit sequencer, 24_000) == [20_000]
}

test "after a pause it goes on from the next beat" {
  var sequencer = playing(120)
  _ = onsets(edit sequencer, 30_000)
  sequencer.obey(:pause)
  expect onsets(edit sequencer, 48_000).is_empty()
  sequencer.obey(:play)
  expect sequencer.pass(1)?.number == 2
}

fn play_a_beat(edit sequencer: Sequencer) -> Beat {
  loop {
    if sequencer.pass(longest_stretch) is some(beat) { return beat }
  }
}

// Most of the marks are just ahead of a hen, where they can do harm.
fn meddling(edit dice: random.Rng, next_beat: Int) -> Command {
  cell = Hen.all[dice.below(Hen.all.size)].cell_on(next_beat + dice.below(6))
  match dice.below(24) {
    0 => :pause
    1..=3 => :play
    20..=23 => :change(:nudge(cell.hen, Direction.all[dice.below(2)]))
    roll => :change(:mark(cell, roll % 2 == 0))
  }
}

test "a cell that squawks has counted 4, 3, 2, 1, or has trembled since Play was pressed" {
  var sequencer = playing(300), dice = random.new(each(0..20)), squawks = 0

  // The numbers that each cell has shown since it was last calm.
  var counted = Map<Cell, Text>()
  for _ in 0..600 {
    was_playing = sequencer.scene.is_playing
    if was_playing and dice.below(4) == 0 {
      beat = play_a_beat(edit sequencer)
      for hen in Hen.all.filter(it => beat.call(it) == :squawk) {
        shown = counted.get(hen.cell_on(beat.number)) else ""
        expect shown == "4321" or (shown.starts_with("Play") and shown.ends_with("1"))
        squawks += 1
      }
    } else {
      sequencer.obey(meddling(edit dice, sequencer.scene.egg.next_beat))
    }

    for cell in Hen.all.flat_map(hen => hen.row()) {
      shown = counted.get(cell) else ""
      counted[cell] = match sequencer.scene.egg.beats_to_clash(cell) {
        none => ""
        some(count) if not was_playing => "Play{count}"
        some(count) if shown.ends_with("{count}") => shown
        some(count) => "{shown}{count}"
      }
    }
  }

  expect squawks > 0
}
