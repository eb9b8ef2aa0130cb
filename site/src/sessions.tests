// Sessions at the egg for tests to use, each with a plain record of what happened in it.
import random
import ./egg { Beat, Egg }
import ./hens { Direction, Hen }
import ./life { Life }
import ./sequencer { Command, Scene, Sequencer, longest_stretch }
import ./settings { Scale, Settings, Tonic, Voice }

// `scenes` has the scene just before each of `beats`, and then the one at the end.
pub data Session { life: Life, scenes: List<Scene>, beats: List<Beat> }

// Most of the marks are just ahead of a hen, where they may have to wait.
fn meddling(edit dice: random.Rng, next_beat: Int) -> Command {
  hen = Hen.all[dice.below(Hen.all.size)]
  match dice.below(24) {
    0 => :pause
    1 => :change(:scale(Scale.all[dice.below(Scale.all.size)]))
    2 => :change(:tonic(Tonic.all[dice.below(Tonic.all.size)]))
    3 => :change(:voice(hen, Voice.all[dice.below(Voice.all.size)]))
    4 => :change(:tempo(60 + dice.below(241)))
    5 => :change(:volume(dice.below(101)))
    20..=23 => :change(:nudge(hen, Direction.all[dice.below(2)]))
    roll => :change(:mark(hen.cell_on(next_beat + dice.below(6)), roll % 3 != 0))
  }
}

pub fn random_session(start: Egg, beats: Size, seed: u64) -> Session {
  var sequencer = Sequencer(start, Settings {}), dice = random.new(seed)
  var session = Session { life: Life {}, scenes: [], beats: [] }
  loop {
    for _ in 0..dice.below(4) {
      sequencer.obey(meddling(edit dice, sequencer.scene.egg.next_beat))
    }

    before = copy sequencer.scene
    if session.beats.size == beats {
      session.life.catch_up(before.egg, before.settings)
      session.scenes.push(before)
      return session
    }

    // A busy page hears of several beats at once.
    count = min(1 + dice.below(3), beats - session.beats.size)
    session.life.remember(before.egg, before.settings, count)
    sequencer.obey(:play)
    for _ in 0..count {
      session.scenes.push(sequencer.scene)
      var beat: Beat? = none
      while beat is none { beat = sequencer.pass(longest_stretch) }
      session.beats.push(beat else panic("a beat was played"))
    }
  }
}

// The life of an egg that's left alone.
pub fn life_of(start: Egg, beats: Size, settings: Settings = Settings {}) -> Life {
  var life = Life {}
  life.catch_up(start, settings)
  life.remember(start, settings, beats)
  life
}

// As in "Pip squawks, Dot squawks".
pub fn callers_of(beat: Beat) -> Text {
  calling = Hen.all.filter(hen => beat.call(hen) != :rest)
  calling.map(hen => "{hen.title} {beat.call(hen).name}s").join(", ")
}
