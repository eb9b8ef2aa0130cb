// The parts that the sounds are built from. Each works on one sample at a time.
import math { pi, tau }
import ./sequencer { sample_rate }

pub const sample_seconds = 1.0 / F64(sample_rate)

const table_size = 2048
const sines: List<F64> = List.filled_by(table_size + 1, i => (tau * F64(i) / F64(table_size)).sin())

// The sine of an angle that's given in whole turns. It's looked up, since it's needed some million
// times a second.
pub fn sine(turns: F64) -> F64 {
  place = (turns - turns.floor()) * F64(table_size)
  index = place.to_int_clamped(0, table_size - 1)
  sines[index] + (sines[index + 1] - sines[index]) * (place - F64(index))
}

// The harmonics of a note that lie around the one numbered `peak`, which needn't be whole. A throat
// picks out harmonics in that way, so moving the peak changes the vowel and leaves the pitch.
pub fn formant(turns: F64, peak: F64) -> F64 {
  below = peak.floor()
  blend = peak - below
  pulse = 0.5 + 0.5 * sine(turns + 0.25)
  pulse * pulse * pulse
    * ((1.0 - blend) * sine(below * turns) + blend * sine((below + 1.0) * turns))
}

// Leaves a quiet signal nearly as it is, and bends a loud one so that it stays between -1 and 1.
pub fn saturate(sample: F64) -> F64 { sample / (1.0 + sample * sample).sqrt() }

pub type Noise { state: F64 = 1.0 }

pub fn Noise.new() -> Noise { Noise {} }

// White noise from -1 to 1, by Park and Miller's generator.
pub fn Noise.next(edit self) -> F64 {
  product = @state * 16807.0
  @state = product - (product / 2147483647.0).floor() * 2147483647.0
  @state / 1073741824.0 - 1.0
}

// A low-pass filter with two poles. It's of the state-variable kind, which stays stable while its
// cutoff moves.
pub type LowPass { gain: F64 = 0.0, band: F64 = 0.0, low: F64 = 0.0 }

pub fn LowPass.new(hertz: F64) -> LowPass {
  var filter = LowPass {}
  filter.set_cutoff(hertz)
  filter
}

pub fn LowPass.set_cutoff(edit self, hertz: F64) { @gain = (pi * hertz * sample_seconds).tan() }

pub fn LowPass.next(edit self, input: F64) -> F64 {
  band = (@band + @gain * (input - @low)) / (1.0 + @gain * (@gain + 1.414))
  low = @low + @gain * band
  @band = 2.0 * band - @band
  @low = 2.0 * low - @low
  low
}
