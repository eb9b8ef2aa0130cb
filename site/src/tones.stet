// Every sound that the henhouse makes, worked out a sample at a time.
import ./settings { Voice }
import ./signal { LowPass, formant, sample_seconds, saturate, sine }

// A growl's `size` goes from 0 to 1 as the dragon grows.
pub type Timbre = hen(Voice) | squawk | crack | growl(size: F64) | song

// How long each lasts, in seconds. The dragon holds its notes longer at a slow tempo.
table length_of(timbre: Timbre, beat: F64) -> F64 {
  :hen(:cluck)   | _ => 0.26
  :hen(:peep)    | _ => 0.24
  :hen(:coo)     | _ => 0.5
  :hen(:banjo)   | _ => 0.9
  :hen(:marimba) | _ => 0.8
  :hen(:bell)    | _ => 1.8
  :squawk        | _ => 0.4
  :crack         | _ => 0.22
  :growl(size)   | _ => 0.3 + beat * (1.0 + size)
  :song          | _ => 0.3 + beat * 1.6
}

// One sound, from its start to its end. `turns` counts the cycles of its note so far.
pub type Tone {
  pub readonly timbre: Timbre,
  pub readonly hertz: F64,
  length: F64,
  age: F64 = 0.0,
  turns: F64 = 0.0,
  breath: LowPass = LowPass(1500.0),
}

pub fn Tone.new(timbre: Timbre, hertz: F64, beat_seconds: F64) -> Tone {
  Tone { timbre, hertz, length: length_of(timbre, beat_seconds) }
}

pub fn Tone.is_over(self) -> Bool { @age >= @length }

pub fn Tone.next(edit self, noise: F64) -> F64 {
  @age += sample_seconds
  @turns += @hertz * @bend() * sample_seconds
  match @timbre {
    :hen(:cluck) => @cluck()
    :hen(:peep) => @peep()
    :hen(:coo) => @coo()
    :hen(:banjo) => @banjo()
    :hen(:marimba) => @marimba()
    :hen(:bell) => @bell()
    :squawk => @squawk(noise)
    :crack => @crack(noise)
    :growl(size) => {
      breath = @breath.next(noise)
      @growl(breath, size)
    }
    :song => {
      breath = @breath.next(noise)
      @song(breath)
    }
  }
}

// A throat slides onto its note, and an instrument doesn't.
fn Tone.bend(self) -> F64 {
  match @timbre {
    :hen(:cluck) => 1.0 + 0.6 * @fall(0.03)
    :hen(:peep) => 1.0 - 0.3 * @fall(0.05)
    :hen(:coo) => 1.0 - 0.08 * @fall(0.08)
    :squawk => 1.0 - 0.45 * @fall(0.07) + 0.03 * sine(@age * 31.0)
    :growl(_) => 1.0 - 0.15 * @fall(0.08)
    :song => 1.0 - 0.05 * @fall(0.09) + 0.007 * @rise(0.4) * sine(@age * 5.4)
    else => 1.0
  }
}

// These two shape a tone over its first seconds: one from 0 up to 1, and the other from 1 to 0.
fn Tone.rise(self, seconds: F64) -> F64 { min(@age / seconds, 1.0) }

fn Tone.fall(self, seconds: F64) -> F64 {
  left = 1.0 - @rise(seconds)
  left * left
}

fn Tone.struck(self) -> F64 { @rise(0.002) * @fall(@length) * @fall(@length) }

fn Tone.held(self, attack: F64) -> F64 {
  left = 1.0 - @rise(@length) * @rise(@length)
  @rise(attack) * left * left
}

// The beak snaps open and closes again: "bawk".
fn Tone.cluck(self) -> F64 {
  beak = @rise(0.035) * @fall(0.4)
  vowel = formant(@turns, (450.0 + 1100.0 * beak) / @hertz)
    + 0.35 * beak * formant(@turns, 2700.0 / @hertz)
  (vowel + 0.45 * sine(@turns)) * @rise(0.004) * @fall(@length)
}

fn Tone.peep(self) -> F64 {
  (0.42 * sine(@turns) + 0.3 * sine(2.0 * @turns) + 0.12 * @fall(0.1) * sine(4.0 * @turns))
    * @held(0.008)
}

fn Tone.coo(self) -> F64 {
  trill = 1.0 + 0.7 * @fall(0.35) * sine(@age * 22.0)
  (0.45 * sine(@turns) + 0.1 * sine(2.0 * @turns) + 0.04 * sine(3.0 * @turns)) * trill * @held(0.02)
}

fn Tone.banjo(self) -> F64 {
  twang = 0.15 * sine(@turns) + (0.06 + 0.3 * @fall(0.25)) * sine(3.0 * @turns)
  0.65 * sine(@turns + twang) * @struck()
}

fn Tone.marimba(self) -> F64 {
  knock = 0.3 * @fall(0.12) * sine(4.0 * @turns) + 0.12 * @fall(0.03) * sine(9.9 * @turns)
  (0.7 * sine(@turns) + knock) * @struck()
}

fn Tone.bell(self) -> F64 {
  0.55 * sine(@turns + 0.2 * @fall(1.4) * sine(3.5 * @turns)) * @struck()
}

fn Tone.squawk(self, noise: F64) -> F64 {
  vowel = formant(@turns, (1000.0 + 1300.0 * @held(0.06)) / @hertz) + 0.4 * sine(@turns)
  0.45 * saturate(3.5 * vowel * (1.0 + 0.5 * noise)) * @held(0.006)
}

// A snap, a few splinters and a thump from inside.
fn Tone.crack(self, noise: F64) -> F64 {
  splinters = max(sine(@age * 47.0) * sine(@age * 113.0) - 0.4, 0.0)
  noise * (@fall(0.025) + splinters * @fall(@length)) + 0.7 * sine(@age * 62.0) * @struck()
}

// The hen's note two octaves down, through a rattling throat with a lot of air in it.
fn Tone.growl(self, breath: F64, size: F64) -> F64 {
  turns = @turns / 4.0
  hertz = @hertz / 4.0
  jaw = @held(0.18)
  throat = formant(turns, (220.0 + (200.0 + 200.0 * size) * jaw) / hertz)
    + 0.45 * formant(turns, (750.0 + 400.0 * jaw) / hertz)
  rattle = 0.72 + 0.28 * sine(@age * 23.0 + 0.2 * sine(@age * 7.0))
  roar = saturate((1.5 + 2.0 * size) * throat) + 0.6 * sine(turns)
  air = breath * (1.9 + sine(turns))
  (0.45 + 0.15 * size) * (roar + air) * rattle * @held(0.025)
}

// A clear "ooh-ah" on the hen's own note, with a little of the growl still under it.
fn Tone.song(self, breath: F64) -> F64 {
  mouth = @held(0.3)
  vowel = 0.4 * formant(@turns, (400.0 + 600.0 * mouth) / @hertz)
    + 0.07 * mouth * formant(@turns, 2900.0 / @hertz)
  chest = 0.08 * sine(@turns / 2.0) + 0.08 * sine(@turns / 4.0)
  (0.28 * sine(@turns) + vowel + chest + 0.1 * breath) * @held(0.04)
}
