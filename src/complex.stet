// What delays and filters do to a tone, whose frequency is in cycles per sample.

import math { tau }
import ./biquads { Biquad }

pub data Complex { re: F64, im: F64 }

pub inline fn Complex.times(self, other: Complex) -> Complex {
  Complex { re: @re * other.re - @im * other.im, im: @re * other.im + @im * other.re }
}

// What a delay and a gain do to a tone.
pub fn delayed(frequency: F64, delay: Size, gain: F64 = 1.0) -> Complex {
  angle = -tau * frequency * F64(delay)
  Complex { re: gain * angle.cos(), im: gain * angle.sin() }
}

// What a chain of biquads does to a tone, given what a delay of one sample does to it.
pub inline fn filtered(chain: [Biquad], one: Complex) -> Complex {
  two = one.times(one)
  var above = Complex { re: 1.0, im: 0.0 }, below = Complex { re: 1.0, im: 0.0 }
  for f in chain {
    above = above.times(Complex {
      re: f.b0 + f.b1 * one.re + f.b2 * two.re,
      im: f.b1 * one.im + f.b2 * two.im,
    })

    below = below.times(Complex {
      re: 1.0 + f.a1 * one.re + f.a2 * two.re,
      im: f.a1 * one.im + f.a2 * two.im,
    })
  }

  size = below.re * below.re + below.im * below.im
  above.times(Complex { re: below.re / size, im: -below.im / size })
}
