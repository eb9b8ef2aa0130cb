// All that runs on the audio thread: the sequencer, and the sound of its beats.
import ./egg { Beat, cracks_to_hatch }
import ./hens { Hen }
import ./life { Life }
import ./replay
import ./reverb { Reverb }
import ./sequencer { Command, Scene, Sequencer, obeyed, progress }
import ./signal { LowPass, Noise, saturate }
import ./tones { Timbre, Tone }
import ./warmth

// `pan` goes from 0 on the left to 1 on the right.
data Ringing { tone: Tone, level: F64, pan: F64 }

// What the scene does to the sound as a whole. Each goes from 0 to 1.
data Mood { chill: F64, size: F64, volume: F64 }

fn mood_of(scene: Scene) -> Mood {
  Mood {
    chill: warmth.chill(scene.egg.warmth),
    size: F64(scene.egg.cracked.size) / F64(cracks_to_hatch),
    volume: (F64(scene.settings.volume) / 100.0).powi(2),
  }
}

// Called for each block, this takes about a tenth of a second, so that a change doesn't click.
fn Mood.glide(edit self, target: Mood) {
  @chill += 0.03 * (target.chill - @chill)
  @size += 0.03 * (target.size - @size)
  @volume += 0.03 * (target.volume - @volume)
}

pub type Synth {
  pub readonly sequencer: Sequencer,
  replaying: Life?,
  mood: Mood,
  ringing: List<Ringing> = [],
  noise: Noise = Noise(),
  reverb: Reverb = Reverb(),
  left_muffler: LowPass = LowPass(0.0),
  right_muffler: LowPass = LowPass(0.0),
}

pub fn Synth.new(take start: Sequencer, take replaying: Life? = none) -> Synth {
  claim identical(result.sequencer, start) and result.ringing.is_empty()
  claim identical(result.replaying, replaying)

  Synth { mood: mood_of(start.scene), sequencer: start, replaying }
}

pub fn Synth.obey(edit self, command: Command) {
  claim identical(@sequencer, obeyed(old @sequencer, command))

  // No edit makes a sound over the tune, or cuts one short.
  claim identical(@ringing, old @ringing)
    or (command is :change(:voice(_, _)) and not old @sequencer.scene.is_playing)

  // Nor does it touch the echo, the muffling or the loudness, which would be heard as a hiccup.
  claim identical(self, Synth { ..old self, sequencer: @sequencer, ringing: @ringing })

  @sequencer.obey(command)

  // A hen tries out her new voice, but never over the tune.
  if command is :change(:voice(hen, voice)) and not @sequencer.scene.is_playing {
    @ring(hen, :hen(voice), 1.0, 0.5)
  }
}

spec fn has_played_on(before: Sequencer, after: Sequencer, samples: Int) -> Bool {
  elapsed = if before.scene.is_playing { samples * before.scene.settings.tempo } else { 0 }
  progress(after) == progress(before) + elapsed
    and identical(after.scene.egg.chalked, before.scene.egg.chalked)
    and after.scene.settings == before.scene.settings
    and after.scene.is_playing == before.scene.is_playing
}

// Fills a block in which the left and right samples alternate.
pub fn Synth.fill(edit self, edit block: [F32]) {
  claim identical(@replaying, old @replaying)
  claim if old @replaying is none { has_played_on(old @sequencer, @sequencer, block.size / 2) }
  claim if old @replaying is none {
    Sequencer.obey never called and Sequencer.turn_to never called
  }

  // Every beat is sounded, and no tone starts between beats.
  claim after Sequencer.pass(_, _) returned some(beat) { Synth.sound(beat: beat) called }
  claim before Synth.sound(_, beat) { last Sequencer.pass returned some(beat) }
  claim before Synth.ring(_, _, _, _, _) { last Sequencer.pass returned some(_) }

  @mood.glide(mood_of(@sequencer.scene))
  cutoff = 16_000.0 * (-5.8 * @mood.chill.sqrt()).exp2()
  @left_muffler.set_cutoff(cutoff)
  @right_muffler.set_cutoff(cutoff)

  for frame in 0..block.size / 2 {
    if @replaying is some(life) { replay.stop_at_end(life, edit @sequencer, 1) }
    if @sequencer.pass(1) is some(beat) {
      @sound(beat)
      if @replaying is some(life) { replay.move_on(life, edit @sequencer) }
    }

    (left, right) = @mix()
    block[2 * frame] = F32(@mood.volume * saturate(@left_muffler.next(left)))
    block[2 * frame + 1] = F32(@mood.volume * saturate(@right_muffler.next(right)))
  }

  @ringing.retain(it => not it.tone.is_over())
}

spec fn is_called_for(beat: Beat, hen: Hen, timbre: Timbre, scene: Scene) -> Bool {
  match timbre {
    :hen(voice) => beat.call(hen) == :cluck and voice == scene.settings.voices[Int(hen)]
    :squawk => beat.call(hen) == :squawk
    :crack => beat.crack?.hen == hen
    :growl(_) => beat.call(hen) == :growl
    :song => beat.call(hen) == :song
  }
}

// Each call comes from its side of the egg. A crowd is louder than one voice, but not in
// proportion.
fn Synth.sound(edit self, beat: Beat) {
  // Each row that calls is heard, and only with the sound of its call.
  claim every hen: Hen { beat.call(hen) == :rest or Synth.ring(hen: hen) called }
  claim every hen: Hen {
    beat.call(hen) != :squawk or Synth.ring(hen: hen, timbre: :squawk) called
  }

  claim before Synth.ring(_, hen, timbre, _, _) {
    is_called_for(beat, hen, timbre, old @sequencer.scene)
  }

  level = F64(max(beat.calls.count(call => call != :rest), 1)).pow(-0.4)
  for hen in Hen.all {
    pan = 0.25 + 0.5 * F64(hen.cell_on(beat.number).step) / F64(hen.row_length - 1)
    timbre: Timbre = match beat.call(hen) {
      :rest => continue
      :cluck => :hen(@sequencer.scene.settings.voice(hen))
      :squawk => :squawk
      :growl => :growl(@mood.size)
      :song => :song
    }

    @ring(hen, timbre, level, pan)
    if beat.crack?.hen == hen { @ring(hen, :crack, 0.8, pan) }
  }
}

fn Synth.ring(edit self, hen: Hen, timbre: Timbre, level: F64, pan: F64) {
  // Whatever its timbre, the one new tone is on this hen's note.
  claim @ringing.size == old @ringing.size + 1
  claim @ringing.last() is some(it)
    and identical(it.tone.timbre, timbre)
    and identical(it.tone.hertz, @sequencer.scene.settings.hertz(hen))

  settings = @sequencer.scene.settings
  tone = Tone(timbre, settings.hertz(hen), 60.0 / F64(settings.tempo))
  @ringing.push(Ringing { tone, level, pan })
}

// The room grows with the dragon, from a henhouse to a cavern.
fn Synth.mix(edit self) -> (F64, F64) {
  var left = 0.0, right = 0.0
  for edit it in @ringing {
    sample = it.level * it.tone.next(@noise.next())
    left += sample * (1.0 - it.pan)
    right += sample * it.pan
  }

  (left_echo, right_echo) =
    @reverb.next((left + right) * (0.05 + 0.06 * @mood.size), 0.6 + 0.3 * @mood.size)
  (left + left_echo, right + right_echo)
}
