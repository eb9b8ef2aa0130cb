// Keeps the beat, and takes commands between beats. It counts time in samples of sound, so that it
// can run on the audio thread, where nothing that the page does can hold it up.
import ./egg { Beat, Egg }
import ./hens { Cell, Direction, Hen }
import ./promises {
  a_mark_in_play_cuts_no_warning_short, a_nudge_in_play_cuts_no_warning_short,
  cuts_no_warning_short, marked, nudged, stepped,
}
import ./settings { Percent, Scale, Settings, Tempo, Tonic, Voice }

pub const sample_rate = 48_000

// Each sample takes the tempo off a countdown that starts here. So a beat needn't be a whole number
// of samples, and no error builds up.
const beat_length = 60 * sample_rate

// A stretch of time that's too short to hold two beats, even at the fastest tempo.
pub const longest_stretch = sample_rate / 10
pub type Samples = Int where 0 <= it <= longest_stretch

// All that the page draws. `heard` is the latest beat, while it's playing.
pub data Scene { egg: Egg, settings: Settings, is_playing: Bool = false, heard: Beat? = none }

pub type Change =
  | mark(cell: Cell, is_chalked: Bool)
  | nudge(hen: Hen, direction: Direction)
  | scale(Scale)
  | tonic(Tonic)
  | voice(hen: Hen, voice: Voice)
  | tempo(Tempo)
  | volume(Percent)

pub type Command = play | pause | lay(Egg) | change(Change)

pub type Sequencer { pub readonly scene: Scene, countdown: Int = 0 }
  claim 0 <= @countdown < beat_length

pub fn Sequencer.new(take egg: Egg, settings: Settings) -> Sequencer {
  Sequencer { scene: Scene { egg, settings } }
}

pub fn Sequencer.obey(edit self, command: Command) {
  // No change moves the next beat, or skips or repeats one. Nor does it make or mend a crack.
  claim if command is :change(_) {
    @countdown == old @countdown
      and @scene.is_playing == old @scene.is_playing
      and @scene.egg.next_beat == old @scene.egg.next_beat
      and identical(@scene.egg.cracked, old @scene.egg.cracked)
  }

  // Only a mark, a nudge or a new egg touches the egg, so what's promised of `Egg.mark` and
  // `Egg.nudge` holds for the page.
  claim match command {
    :change(:mark(cell, is_chalked)) =>
      identical(@scene.egg, marked(old @scene.egg, cell, is_chalked, old @scene.is_playing))
    :change(:nudge(hen, direction)) =>
      identical(@scene.egg, nudged(old @scene.egg, hen, direction, old @scene.is_playing))
    :lay(fresh) => identical(@scene.egg, fresh)
    else => identical(@scene.egg, old @scene.egg)
  }

  // While it plays, no command starts a countdown below 4, or changes the number on one. A beat
  // doesn't either, as `every_clash_is_counted_down` shows, so every clash gets its whole count.
  claim if old @scene.is_playing and @scene.is_playing {
    every cell: Cell { cuts_no_warning_short(old @scene.egg, @scene.egg, cell) }
  }

  claim sets_only_what_is_asked(command, old @scene.settings, @scene.settings)

  // Stopping leaves nothing lit, and the next beat ready for Play. A second Play does nothing.
  claim match command {
    :play => @scene.is_playing and @countdown == old @countdown and @scene.heard == old @scene.heard
    :pause | :lay(_) => not @scene.is_playing and @countdown == 0 and @scene.heard is none
    :change(_) => @scene.heard == old @scene.heard
  }

  if command is :change(:mark(pressed, is_chalked)) {
    prove every cell: Cell {
      cuts_no_warning_short(@scene.egg, marked(@scene.egg, pressed, is_chalked, true), cell)
    } by {
      a_mark_in_play_cuts_no_warning_short(@scene.egg, pressed, is_chalked, cell)
    }
  }

  if command is :change(:nudge(hen, direction)) {
    prove every cell: Cell {
      cuts_no_warning_short(@scene.egg, nudged(@scene.egg, hen, direction, true), cell)
    } by {
      a_nudge_in_play_cuts_no_warning_short(@scene.egg, hen, direction, cell)
    }
  }

  match command {
    :play => @scene.is_playing = true
    :pause => self = Sequencer(@scene.egg, @scene.settings)
    :lay(fresh) => self = Sequencer(fresh, @scene.settings)
    :change(change) => @scene.apply(change)
  }
}

// So that a claim can speak of what a command would do.
pub fn obeyed(before: Sequencer, command: Command) -> Sequencer {
  var after = before
  after.obey(command)
  after
}

spec fn sets_only_what_is_asked(command: Command, before: Settings, after: Settings) -> Bool {
  match command {
    :change(:scale(scale)) => after == Settings { ..before, scale }
    :change(:tonic(tonic)) => after == Settings { ..before, tonic }
    :change(:tempo(tempo)) => after == Settings { ..before, tempo }
    :change(:volume(volume)) => after == Settings { ..before, volume }
    :change(:voice(singer, voice)) => after == Settings { ..before, voices: after.voices }
      and every hen: Hen {
        after.voice(hen) == (if hen == singer { voice } else { before.voice(hen) })
      }
    else => after == before
  }
}

fn Scene.apply(edit self, change: Change) {
  match change {
    :mark(cell, is_chalked) => @egg.mark(cell, is_chalked, is_playing: @is_playing)
    :nudge(hen, direction) => @egg.nudge(hen, direction, is_playing: @is_playing)
    :scale(scale) => @settings.scale = scale
    :tonic(tonic) => @settings.tonic = tonic
    :voice(hen, voice) => @settings.voices[Int(hen)] = voice
    :tempo(tempo) => @settings.tempo = tempo
    :volume(volume) => @settings.volume = volume
  }
}

// Lets time pass, and returns the beat that fell in it, if one did.
pub fn Sequencer.pass(edit self, samples: Samples) -> Beat? {
  spec elapsed = if old @scene.is_playing { samples * old @scene.settings.tempo } else { 0 }
  spec beats = if result is none { 0 } else { 1 }

  // No time is lost or gained, and the beat that's sounded is the one that's shown.
  claim @countdown == old @countdown - elapsed + beats * 60 * 48_000
  claim @scene.egg.next_beat == old @scene.egg.next_beat + beats
  claim if result is none { identical(@scene, old @scene) } else { @scene.heard == result }

  // A beat is one `Egg.step` and nothing more, so what's promised of that holds for the page.
  claim if result is some(beat) { identical((@scene.egg, beat), stepped(old @scene.egg)) }
  claim @scene.settings == old @scene.settings and @scene.is_playing == old @scene.is_playing
  claim old @scene.is_playing or result is none

  if not @scene.is_playing { return none }
  @countdown -= samples * @scene.settings.tempo
  if @countdown >= 0 { return none }
  @countdown += beat_length
  @scene.heard = @scene.egg.step()
  @scene.heard
}

// Whether a beat would fall in this much time.
pub fn Sequencer.is_due(self, samples: Samples) -> Bool {
  @scene.is_playing and @countdown < samples * @scene.settings.tempo
}

// Only a replay calls this, to put in the changes that were made just after a beat. The whole gap
// to the next goes by the new tempo, even the bit that has already passed.
pub fn Sequencer.turn_to(edit self, take egg: Egg, settings: Settings) {
  require beat_length - @countdown <= longest_stretch * @scene.settings.tempo
  claim identical(@scene, Scene { ..old @scene, egg: old egg, settings })

  passed = ((beat_length - @countdown) * settings.tempo).ceil_div(@scene.settings.tempo)
  @countdown = beat_length - passed
  @scene.egg = egg
  @scene.settings = settings
}

// How far the tune has got. Each sample adds the tempo, and a beat is a minute's samples.
pub spec fn progress(sequencer: Sequencer) -> Int {
  sequencer.scene.egg.next_beat * 60 * 48_000 - sequencer.countdown
}
