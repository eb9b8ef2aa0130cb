// Ways for a test to listen to samples.
import math { tau }

pub fn loudness(samples: [F64]) -> F64 { (math.dot(samples, samples) / F64(samples.size)).sqrt() }

// How much of one frequency there is.
pub fn strength(samples: [F64], hertz: F64) -> F64 {
  var real = 0.0, imaginary = 0.0
  for i, sample in samples {
    angle = tau * hertz * F64(i) / 48_000.0
    real += sample * angle.cos()
    imaginary += sample * angle.sin()
  }

  real.hypot(imaginary) / F64(samples.size)
}

pub fn hertz_of(pitch: Int) -> F64 { 440.0 * (F64(pitch - 69) / 12.0).exp2() }

// The MIDI number of the strongest note.
pub fn pitch_of(samples: [F64]) -> Int {
  pitches = List.filled_by(70, i => 30 + i)
  pitches.max_by(pitch => strength(samples, hertz_of(pitch))) else panic("there are pitches")
}
