// How a power gain at every frequency becomes one level in dB(A).

import ./decibels
import ./wav { Rate }

// EN 1793-3's traffic spectrum, in decibels, for the third octaves from 100 to 5000 Hz.
const weights = [
  -20, -20, -18, -16, -15, -14, -13, -12, -11, -9, -8, -9, -10, -11, -13, -15, -16, -18,
]

// In hertz.
pub fn lower_edge(third: Int) -> F64 { 100.0 * F64(10).pow((F64(third) - 0.5) / 10.0) }

pub fn top_edge() -> F64 { lower_edge(weights.size) }

// In dB(A). This has room for the decibels of any positive, finite F64.
pub type Level = F64 where -4000.0 <= it <= 4000.0

// `integrate` gives the integral of the power gain between two frequencies, in cycles per sample.
pub fn weighted(rate: Rate, integrate: fn(F64, F64) -> F64) -> Level? {
  var power = 0.0
  for third, weight in weights {
    (low, high) = (lower_edge(third) / F64(rate), lower_edge(third + 1) / F64(rate))

    // What's above half the sample rate is silent, but still counts toward the band's width.
    if low >= 0.5 { break }
    power += F64(10).pow(F64(weight) / 10.0) * integrate(low, min(high, 0.5)) / (high - low)
  }

  Level.of(decibels.of_ratio(power))
}
