fn stored(samples: [F32], position: Size = 0, first_at: Size = 0) -> List<Int> {
  bytes = sample_bytes(samples, position, first_at) else panic("none is too loud")
  List.filled_by(bytes.size / 2, i => Int(i16.wrap(bytes.load_le16(2 * i))))
}

fn steady(steps: F64, count: Size) -> List<F32> { List.filled(count, F32(steps / 32_768.0)) }

fn mean(numbers: [F64]) -> F64 { numbers.sum() / F64(numbers.size) }

test "a whole step goes up or down by one an eighth of the time each, even at the limits" {
  steps = each(-32_766, 0, 32_766)
  values = stored(steady(F64(steps), 16_000))
  expect values.min() == steps - 1 and values.max() == steps + 1
  expect 1850 < values.count(value => value < steps) < 2150
  expect 1850 < values.count(value => value > steps) < 2150
}

// That's what triangular dither is for. With none, or an even one, the error follows the sound.
test "the error is white, with no bias and the same power, at any fraction of a step" {
  steps = each(0.0, 0.25, -0.5, 32_765.75)
  errors = stored(steady(steps, 16_000), each(0, 1_000_000_000)).map(value => F64(value) - steps)
  expect errors.all(error => error.abs() <= 1.5)
  expect mean(errors).abs() < 0.015
  for lag in [0, 1, 2, 256] {
    products = List.filled_by(errors.size - lag, i => errors[i] * errors[i + lag])
    expect (mean(products) - if lag == 0 { 0.25 } else { 0.0 }).abs() < 0.012
  }
}

test "dither starts at the first arrival, wherever a sound is cut in two" (cut: u8, first_at: u8) {
  silence = steady(0.0, 256)
  expect stored(silence[..cut], 0, first_at) + stored(silence[cut..], cut, first_at)
    == List.filled(first_at, 0) + stored(silence)[first_at..]
}

test "one sample over the limit is enough to refuse a piece" {
  var samples = steady(1.0, 100)
  over = F32(32_766.0 / 32_768.0).nextafter(1.0)
  samples[each(0, 50, 99)] = each(over, -over, F32.infinity(), F32.nan())
  expect sample_bytes(samples, 0, 0) is none
}
