// Cuts a part out of a sound, and pads it with silence.

// Returns `size` samples from `start` on, with silence wherever that's outside the sound.
pub fn padded(samples: [F32], start: Int, size: Size) -> List<F32> {
  require -Size.largest() <= start <= Size.largest()

  claim result.size == size
  claim every i, sample in result { identical(sample, samples.get(start + i) else 0.0) }

  source = samples[start.clamp(0, samples.size)..(start + size).clamp(0, samples.size)]
  skipped = (-start).clamp(0, size)
  var out = List.filled(size, F32(0))
  out[skipped..skipped + source.size].copy_from(source)
  out
}
