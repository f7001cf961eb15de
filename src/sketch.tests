import random
import ./bands { Ceiling }

// The search only skips a tap on the strength of this bound. Comparing the taps that two searches
// choose would seldom show that it's too tight, since that takes a near tie.
test "every height is within the sketch's error of the exact one" (seed: u32, ceiling: Ceiling?) {
  set_time_limit(120s)
  var rng = random.new(seed), weights = bands.no_energy, inverse_norms = silent_row
  table = Overlaps.new(8000, ceiling)
  for edit weight in weights { weight = F64(10).pow(3.0 * rng.float()) }
  for voice, edit inverse in inverse_norms {
    inverse = 1.0 / weigh(table.between(voice, voice, 0), weights)
  }

  count = 2 + rng.below(600)
  loudness = F64(10).pow(-6.0 * rng.float())
  var exact = inverse_norms.map(
    inverse => List.filled_by(count, _ => loudness * rng.normal() / inverse.sqrt())
  )
  var rough = Sketch.new(exact, inverse_norms, weights, table)
  for _ in 0..4 {
    check_bound(rough, exact)
    (delay, voice) = (rng.below(count), rng.below(lane_count))
    gain = loudness * rng.normal() * inverse_norms[voice].sqrt()
    rough.subtract(delay, voice, gain, table)
    for other, edit by_delay in exact {
      for at, edit overlap in by_delay {
        overlap -= gain * weigh(table.between(voice, other, at - delay), weights)
      }
    }
  }

  check_bound(rough, exact)
}

fn check_bound(rough: Sketch, exact: [List<F64>]) {
  for voice, by_delay in exact {
    for i, overlap in by_delay[1..] {
      height = rough.scales[voice] * overlap
      drawn = rough.blocks[voice * rough.width + i / block_size][i % block_size]
      expect (F64(drawn) - height).abs() <= rough.error
      expect height * height <= rough.most_explained()
    }
  }

  expect rough.peaks == rough.blocks.map(block => peak_of(block))
}
