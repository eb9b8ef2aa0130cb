fn playing(tempo: Tempo) -> Sequencer {
  var sequencer = Sequencer(Egg([]), Settings { tempo })
  sequencer.obey(:play)
  sequencer
}

// The samples on which beats fall.
fn onsets(edit sequencer: Sequencer, samples: Size) -> List<Int> {
  var found = List<Int>()
  for at in 0..samples {
    if sequencer.pass(1) is not none { found.push(at) }
  }

  found
}

test "the first beat comes at once, and a tempo that doesn't divide evenly doesn't drift" {
  var sequencer = playing(280)
  expect onsets(edit sequencer, 72_001) == [0, 10285, 20571, 30857, 41142, 51428, 61714, 72000]
}

test "a new tempo stretches just what's left of the beat" {
  var sequencer = playing(120)
  _ = onsets(edit sequencer, 12_000)
  sequencer.obey(:change(:tempo(240)))
  expect onsets(edit sequencer, 20_000) == [6000, 18_000]
}

test "a second Play changes nothing" {
  var sequencer = playing(120)
  _ = onsets(edit sequencer, 4000)
  sequencer.obey(:play)
  expect onsets(edit sequencer, 24_000) == [20_000]
}

test "after a pause it goes on from the next beat" {
  var sequencer = playing(120)
  _ = onsets(edit sequencer, 30_000)
  sequencer.obey(:pause)
  expect onsets(edit sequencer, 48_000).is_empty()
  sequencer.obey(:play)
  expect sequencer.pass(1)?.number == 2
}
