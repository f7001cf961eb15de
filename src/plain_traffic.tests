// A level in dB(A) in closed form, for the tests of several modules. It takes every pair of
// samples, and shares nothing with the program.

import math { pi, tau }
import ./wav { Rate }

// What each product of two samples that are `lag` apart adds to the weighted power.
pub fn kernel(lag: Int, rate: Rate) -> F64 {
  traffic = [20, 20, 18, 16, 15, 14, 13, 12, 11, 9, 8, 9, 10, 11, 13, 15, 16, 18]
  var sum = 0.0
  for i, down in traffic {
    [low, high] = [i, i + 1].map(n => F64(10).pow(1.95 + F64(n) / 10.0) * tau / F64(rate))
      else panic("there are two")
    (from, to, t) = (min(low, pi), min(high, pi), F64(lag))
    integral = if lag == 0 { to - from } else { ((to * t).sin() - (from * t).sin()) / t }
    sum += integral / (high - low) / F64(10).pow(F64(down) / 10.0)
  }

  sum
}

pub fn level(samples: [F32], rate: Rate) -> F64 {
  wide = samples.map(sample => F64(sample))
  var power = 0.0
  for lag in 0..wide.size {
    products = math.dot(wide[lag..], wide[..wide.size - lag])
    power += (if lag == 0 { 1.0 } else { 2.0 }) * products * kernel(lag, rate)
  }

  10.0 * power.log10()
}
