import ./egg { Beat }
import ./sequencer { longest_stretch }
import ./sessions { random_session }
import ./settings { Settings }
import ./tunes { Tune }

test "from any position, it plays the same beats and shows the same eggs, and then pauses" (
  tune: Tune,
  seed: u64,
  start: u8,
) {
  session = random_session(tune.egg(), 40, seed)
  from = Int(start) % 41
  var sequencer = open_at(session.life, from, 35), played = List<Beat>()
  sequencer.obey(:play)
  while sequencer.scene.is_playing {
    pass(session.life, edit sequencer, longest_stretch)
    if sequencer.scene.heard is some(beat) and played.last() != beat { played.push(beat) }
    then = session.scenes[from + played.size]
    expect sequencer.scene.egg == then.egg
    expect sequencer.scene.settings == Settings { ..then.settings, volume: 35 }
  }

  expect played == session.beats[from..] and number_of(session.life, sequencer.scene) == 40
}
