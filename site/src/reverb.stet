// The room that the egg is heard in. Four delays feed each other, so their echoes soon blur.

type Delay { samples: List<F64>, at: Int = 0, dulled: F64 = 0.0 }

fn Delay.new(length: Size) -> Delay { Delay { samples: List.filled(length, 0.0) } }

fn Delay.oldest(self) -> F64 { @samples[@at] }

// Each echo loses some treble. The tiny offset keeps a dying one from reaching the subnormal
// numbers, on which a processor is very slow.
fn Delay.push(edit self, sample: F64) {
  @dulled += 0.45 * (sample - @dulled) + 1.0e-18
  @samples[@at] = @dulled
  @at = if @at + 1 < @samples.size { @at + 1 } else { 0 }
}

pub type Reverb { a: Delay, b: Delay, c: Delay, d: Delay }

// The lengths are primes, so that no note rings more than the others.
pub fn Reverb.new() -> Reverb {
  Reverb { a: Delay(1327), b: Delay(1801), c: Delay(2417), d: Delay(3061) }
}

// Returns the left and right echoes. They last longer as `feedback` nears 1.
pub fn Reverb.next(edit self, input: F64, feedback: F64) -> (F64, F64) {
  (a, b, c, d) = (@a.oldest(), @b.oldest(), @c.oldest(), @d.oldest())
  gain = feedback / 2.0
  @a.push(input + gain * (a + b + c + d))
  @b.push(input + gain * (a - b + c - d))
  @c.push(input + gain * (a + b - c - d))
  @d.push(input + gain * (a - b - c + d))
  (a - d, b - c)
}
