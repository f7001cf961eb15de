// Rounds a sound to 16-bit integers, with triangular dither so fading echoes don't turn gritty.

import ./wav

const steps_in_full_scale = 32_768.0

// The limits on a sound's peak. The higher one leaves room for the dither.
pub const max_peak = F32(32_766.0 / steps_in_full_scale)
pub const min_peak = F32(32.0 / steps_in_full_scale)

pub spec fn is_near(stored: Int, sample: F32) -> Bool {
  -32_768 <= stored <= 32_767 and (F64(stored) - F64(sample) * 32_768.0).abs() <= 1.5
}

// Returns the samples from `position` on as a WAV file stores them, or none if any is too loud.
// Those before `first_at` have no dither, since nothing may sound before the first arrival.
pub simd fn sample_bytes(samples: [F32], position: Size, first_at: Size) -> List<u8>? {
  claim (result is not none) == every sample in samples { sample.abs() <= 32_766.0 / 32_768.0 }

  // No sample is clipped or wraps around.
  claim if result is some(bytes) {
    bytes.size == 2 * samples.size
      and every i, sample in samples { is_near(wav.integer_at(bytes, i), sample) }
  }

  claim if result is some(bytes) {
    every i, sample in samples {
      if position + i < first_at and sample == 0.0 { wav.integer_at(bytes, i) == 0 }
    }
  }

  if not samples.all(sample => sample.abs() <= max_peak) { return none }
  var out = List.filled(2 * samples.size, u8(0))
  for i, sample in samples {
    noise = if position + i < first_at { 0 } else { noise_at(position + i) }
    out.store_le16(2 * i, u16.wrap(rounded(sample, noise)))  // In two's complement.
  }

  out
}

// In 65536ths of a step.
type Noise = Int where -65_535 <= it <= 65_535

// The difference of two even draws is triangular. They're the halves of a hash (Wellons's
// lowbias32) and not a generator's, so it doesn't matter which core plays a piece, or how often.
inline fn noise_at(position: Int) -> Noise {
  var hash = u32.wrap(position)
  hash = (hash ^ (hash >> 16)) *% 0x7feb_352d
  hash = (hash ^ (hash >> 15)) *% 0x846c_a68b
  hash ^= hash >> 16
  Int(hash >> 16) - Int(hash & 0xffff)
}

// An F32 would round a loud sample's dither off, before the sum is rounded to a step.
inline fn rounded(sample: F32, noise: Noise) -> Int {
  proved require sample.abs() <= max_peak

  claim is_near(result, sample)
  claim if sample == 0.0 and noise == 0 { result == 0 }

  steps = F64(sample) * steps_in_full_scale + F64(noise) / 65_536.0
  steps.round().to_int() else panic("it's within full scale")
}
