// Plays a life again. The sequencer keeps the beat and plays each one as it always does, from the
// position that it was first played from. The next position then takes the egg's place.
import ./life { Life }
import ./position { holds }
import ./promises { stepped }
import ./sequencer { Command, Samples, Scene, Sequencer }
import ./settings { Percent }

spec fn is_at(life: Life, scene: Scene, number: Int, volume: Percent) -> Bool {
  0 <= number <= life.beats()
    and scene.egg.next_beat == life.first_beat + number
    and holds(life.positions[number], scene.egg)
    and scene.settings == life.positions[number].settings(volume)
}

// A sequencer that's paused at one position.
pub fn open_at(life: Life, number: Int, volume: Percent) -> Sequencer {
  claim is_at(life, result.scene, number, volume) and not result.scene.is_playing

  Sequencer(life.egg_at(number), life.positions[number].settings(volume))
}

pub fn number_of(life: Life, scene: Scene) -> Int { scene.egg.next_beat - life.first_beat }

pub fn allows(command: Command) -> Bool { command is :play | :pause | :change(:volume(_)) }

// Comes before time passes. The last beat lasts as long as any other, so that it's seen.
pub fn stop_at_end(life: Life, edit sequencer: Sequencer, samples: Samples) {
  if sequencer.is_due(samples) and number_of(life, sequencer.scene) == life.beats() {
    sequencer.obey(:pause)
  }
}

// Comes after a beat has been sounded, since that takes the settings that it was played with.
pub fn move_on(life: Life, edit sequencer: Sequencer) {
  number = number_of(life, sequencer.scene)
  settings = life.positions[number].settings(sequencer.scene.settings.volume)
  sequencer.turn_to(life.egg_at(number), settings)
}

// Lets time pass with no sound.
pub fn pass(life: Life, edit sequencer: Sequencer, samples: Samples) {
  spec before = old sequencer.scene
  spec number = before.egg.next_beat - life.first_beat
  spec volume = before.settings.volume
  spec is_due = (old sequencer).is_due(samples)
  claim if not is_due { identical(sequencer.scene, before) }

  // So from whichever position it's opened at, it plays each later one's beat in turn.
  claim if is_due and number != life.beats() {
    sequencer.scene.heard == stepped(before.egg).1
      and sequencer.scene.is_playing
      and is_at(life, sequencer.scene, number + 1, volume)
  }

  claim if is_due and number == life.beats() {
    identical(sequencer.scene, Scene { ..before, is_playing: false, heard: none })
  }

  stop_at_end(life, edit sequencer, samples)
  if sequencer.pass(samples) is not none { move_on(life, edit sequencer) }
}
