// A sound's power gain at every frequency, in cycles per sample, from fourier.stet's bins.
//
// It can only ripple as fast as the sound is long, so bins that are close enough say what it is
// between them too. A band's edge can then fall anywhere, even on a pure tone.

import math { pi }
import ./fourier { Powers }

pub type Density { powers: Powers }

// Between bins, it's a sum of sinc functions that fade by e^-`fade` within `reach` bins. With nine
// bins for every four samples, that's about as exact as 64-bit floats are.
const reach = 96
const fade = 32.0

// It can be integrated up to the frequency `top`.
pub fn Density.of(samples: [F32], least_bins: Size, top: F64) -> Density {
  // Silence at either end changes no power.
  start = samples.find_where(sample => sample != 0.0) else 0
  last = samples.find_last_where(sample => sample != 0.0) else -1
  sounding = samples[start..last + 1]
  bins = max(least_bins, (9 * sounding.size).ceil_div(4))
  Density { powers: Powers.of(sounding, bins, top + F64(reach + 1) / F64(bins)) }
}

pub fn Density.integral(self, low: F64, high: F64) -> F64 {
  count = F64(@powers.bin_count)
  (from, to) = (low * count, high * count)
  (@powers.sum(bin_of(from), bin_of(to)) + @excess_below(to) - @excess_below(from)) / count
}

// How much more power there is below an edge than in the whole bins below it.
fn Density.excess_below(self, edge: F64) -> F64 {
  var sum = 0.0
  for bin in bin_of(edge) - reach..=bin_of(edge) + reach {
    distance = F64(bin) + 0.5 - edge
    sum += @powers.at(bin)
      * if bin < bin_of(edge) { -share_above(-distance) } else { share_above(distance) }
  }

  sum
}

fn bin_of(edge: F64) -> Int {
  edge.floor().to_int() else panic("it's under the count of bins")
}

// How much of a bin's power lies more than `distance` bins above its middle.
inline fn share_above(distance: F64) -> F64 {
  steps = distance.abs() * F64(steps_per_bin)
  var share = 0.0
  if steps < F64(reach * steps_per_bin) {
    step = steps.floor().to_int() else panic("it's in the table")
    share = shares[step] + (steps - F64(step)) * (shares[step + 1] - shares[step])
  }

  if distance < 0.0 { 1.0 - share } else { share }
}

const steps_per_bin = 128

// What `share_above` is at each step.
const shares: List<F64> = summed_shares()

fn summed_shares() -> List<F64> {
  var sums = List.filled(reach * steps_per_bin + 1, 0.0)
  for step in reverse 0..reach * steps_per_bin {
    x = (F64(step) + 0.5) / F64(steps_per_bin)
    window = (fade * ((1.0 - (x / F64(reach)).powi(2)).sqrt() - 1.0)).exp()
    sums[step] = sums[step + 1] + window * (pi * x).sin() / (pi * x) / F64(steps_per_bin)
  }

  sums
}
