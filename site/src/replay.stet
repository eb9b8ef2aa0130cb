// Plays a life again. The sequencer keeps the beat and plays each one as it always does, from the
// position that it was first played from. The next position then takes the egg's place.
import ./life { Life }
import ./sequencer { Command, Samples, Scene, Sequencer }
import ./settings { Percent }

// A sequencer that's paused at one position.
pub fn open_at(life: Life, number: Int, volume: Percent) -> Sequencer {
  Sequencer(life.egg_at(number), life.positions[number].settings(volume))
}

pub fn number_of(life: Life, scene: Scene) -> Int { scene.egg.next_beat - life.first_beat }

pub fn allows(command: Command) -> Bool { command is :play | :pause | :change(:volume(_)) }

// Comes before time passes. The last beat lasts as long as any other, so that it's seen.
pub fn stop_at_end(life: Life, edit sequencer: Sequencer, samples: Samples) {
  if sequencer.is_due(samples) and number_of(life, sequencer.scene) == life.beats() {
    sequencer.obey(:pause)
  }
}

// Comes after a beat has been sounded, since that takes the settings that it was played with.
pub fn move_on(life: Life, edit sequencer: Sequencer) {
  number = number_of(life, sequencer.scene)
  settings = life.positions[number].settings(sequencer.scene.settings.volume)
  sequencer.turn_to(life.egg_at(number), settings)
}

// Lets time pass with no sound.
pub fn pass(life: Life, edit sequencer: Sequencer, samples: Samples) {
  stop_at_end(life, edit sequencer, samples)
  if sequencer.pass(samples) is not none { move_on(life, edit sequencer) }
}
