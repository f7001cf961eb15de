import math { tau }
import random

fn plain_power(samples: [F32], frequency: F64) -> F64 {
  var re = 0.0, im = 0.0
  for n, sample in samples {
    re += F64(sample) * (tau * frequency * F64(n)).cos()
    im += F64(sample) * (tau * frequency * F64(n)).sin()
  }

  re * re + im * im
}

test "a bin has the power at its middle, however long the sound is" (seed: u32) {
  set_time_limit(120s)
  var rng = random.new(seed)
  samples = List.filled_by(rng.below(2 << rng.below(11)), _ => F32(rng.normal()))
  (least_bins, top) = (1 + rng.below(2 << rng.below(16)), [0.1, 0.5, 0.7][rng.below(3)])
  powers = Powers.of(samples, least_bins, top)
  expect least_bins
    <= powers.bin_count
    <= least_bins + max(least_bins / 4, combs_per_pass * tile_size)

  end = (top * F64(powers.bin_count)).ceil().to_int() else panic("it's small")
  for bin in List.filled_by(20, _ => rng.below(end)) + [-1, 0, end - 1] {
    expected = plain_power(samples, (F64(bin) + 0.5) / F64(powers.bin_count))
    expect (powers.at(bin) - expected).abs() <= 1e-9 * F64(samples.size)
  }
}
