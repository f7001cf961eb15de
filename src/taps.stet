// A reduced response: early arrivals that each have a gain, and a tail of signed taps that share
// their gains in groups.

must not panic

import ./bands { Band, Ceiling }
import ./voices { Voice }
import ./wav { Rate, SampleCount }

// A gain on the scale of the response's own samples. It's the top 24 bits of a 32-bit float, which
// holds a 16-bit sample exactly. It's never zero, so that every tap sounds.
pub data Gain { bits: Int } where 0 <= bits < 1 << 24, 1 <= bits / (1 << 15) % 256 <= 254

pub fn Gain.from_bits(bits: Int) -> Gain? {
  if 0 <= bits < 1 << 24 and 1 <= bits / (1 << 15) % 256 <= 254 { Gain { bits } } else { none }
}

// Returns none if the value is too large or too near zero for a 32-bit float.
pub fn Gain.nearest(value: F64) -> Gain? { Gain.from_bits((Int(F32(value).bits()) + 128) / 256) }

pub fn Gain.value(self) -> F32 { F32.from_bits(u32(@bits * 256)) }

// Samples after the first arrival. No tap can be placed before it.
pub type Delay = SampleCount

pub data Arrival { delay: Delay, voice: Voice, gain: Gain }

pub data Tap { delay: Delay, is_negative: Bool }

// The taps of one band in one time window, in order. They're added up, and multiplied just once.
pub data Group { band: Band, gain: Gain, taps: List<Tap> }
  where every i in 1..taps.size { taps[i - 1].delay <= taps[i].delay }

pub data Taps {
  rate: Rate,
  first_at: SampleCount,
  arrivals: List<Arrival>,
  tail: List<Group>,
  ceiling: Ceiling? = none,
}
  where arrivals.size > 0 and arrivals[0].delay == 0,
    every i in 1..arrivals.size { arrivals[i - 1].delay <= arrivals[i].delay }

test "a gain is within one part in 65,536 of its value" (number: i32, exponent: i8) {
  value = (F64(number) + 0.5).ldexp(Int(exponent) / 2)
  gain = Gain.nearest(value) else panic("it's in range")
  expect (F64(gain.value()) / value - 1.0).abs() <= 1.01 / 65_536.0
}

test "a 16-bit sample is kept exactly" (sample: i16) {
  value = F64(sample) / 32_768.0
  expect Gain.nearest(value).map(gain => F64(gain.value()))
    == if sample == 0 { none } else { value }
}

expect [0.0, 1e-40, -1e39, F64.nan()].all(value => Gain.nearest(value) is none)
