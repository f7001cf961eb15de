// How loud a sound is.

import math

pub data Levels {
  energy: F64 = 0.0,
  peak: F32 = 0.0,
  peak_before_gain: F32 = 0.0,  // This is set by whoever applies the gain.
}

const lanes = 32

// The energy isn't finite unless every sample is.
pub simd fn Levels.of(samples: [F32]) -> Levels {
  var energies = [0.0; lanes], peaks = [F32(0); lanes]
  for start in 0..samples.size - lanes + 1 by lanes {
    row = samples[start..start + lanes]
    for k in 0..lanes { energies[k] += F64(row[k]) * F64(row[k]) }
    for k in 0..lanes {
      peaks[k] = if row[k].abs() > peaks[k] { row[k].abs() } else { peaks[k] }
    }
  }

  var levels = Levels { energy: math.sum(energies) }
  for peak in peaks { levels.add(Levels { peak }) }
  for sample in samples.last_items(samples.size % lanes) {
    levels.add(Levels { energy: F64(sample) * F64(sample), peak: sample.abs() })
  }

  levels
}

pub fn Levels.add(edit self, more: Levels) {
  @energy += more.energy
  @peak = @peak.max_ignoring_nan(more.peak)
  @peak_before_gain = @peak_before_gain.max_ignoring_nan(more.peak_before_gain)
}

test "every sample counts" (numbers: List<i16>) {
  samples = (numbers + numbers + numbers).map(number => F32(number))
  expect Levels.of(samples) == Levels {
    energy: F64(3 * numbers.sum(number => Int(number) * Int(number))),
    peak: F32(numbers.map(number => Int(number).abs()).max() else 0),
  }
}
