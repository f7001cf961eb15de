// Made-up responses, taps and WAV files, for the tests of several modules.

import random
import ./bands { Band, PerBand, band_count }
import ./biquads { Bank, silent_row }
import ./taps { Arrival, Gain, Group, Tap, Taps }
import ./wav { Rate, Sound }

pub fn gain_of(value: F64) -> Gain { Gain.nearest(value) else panic("it's in range") }

// Returns taps at 8 kHz that start on the first sample. The arrivals are within `early_span`
// samples. Each of `tail_bands` gets a group of up to three taps, within `tail_span`.
pub fn random_taps(
  edit rng: random.Rng,
  arrival_count: Size,
  early_span: Size,
  tail_bands: [Band],
  tail_span: Size,
  draw_gain: fn(edit random.Rng) -> F64,
) -> Taps {
  delays = List.filled_by(arrival_count, i => if i == 0 { 0 } else { rng.below(early_span) })
  arrivals = delays.sorted().map(delay => {
    Arrival { delay, voice: rng.below(8), gain: gain_of(draw_gain(edit rng)) }
  })

  tail = tail_bands.map(band => {
    taps = List.filled_by(rng.below(4), _ => {
      Tap { delay: rng.below(tail_span), is_negative: rng.chance(0.5) }
    })

    Group { band, gain: gain_of(draw_gain(edit rng)), taps: taps.sorted_by(tap => tap.delay) }
  })

  Taps { rate: 8000, first_at: 0, arrivals, tail }
}

pub const every_band: [Band] = [0, 1, 2, 3, 4]

pub fn normal_gain(edit rng: random.Rng) -> F64 { rng.normal() }

// Returns a second of noise, in which each band starts at its own height and fades by 60 dB in its
// own number of seconds.
pub fn fading_noise(seed: Int, rate: Rate, heights: PerBand, seconds: PerBand) -> List<F32> {
  var rng = random.new(seed), bank = Bank.new(bands.filters(rate, 2))
  var rows = List.filled_by(rate, n => {
    var row = silent_row
    for band in 0..band_count {
      row[band] = rng.normal() * heights[band] * (-6.9 * F64(n) / F64(rate) / seconds[band]).exp()
    }

    row
  })

  bank.run(edit rows)
  rows.map(row => F32(row.sum()))
}

// By default, it has a weak first arrival, two stronger reflections and a faint tail.
pub data Street {
  silence: Size = 123,
  clicks: List<(Int, F32)> = [(0, 0.125), (10, -0.5), (40, 0.3)],  // Milliseconds, and heights.
  tail_heights: PerBand = [0.02, 0.02, 0.01, 0.005, 0.002],
}

// Returns a response whose highs fade first.
pub fn street(seed: Int, rate: Rate, shape: Street = Street {}) -> List<F32> {
  var body = fading_noise(seed, rate, shape.tail_heights, [1.2, 1.0, 0.8, 0.6, 0.3])
  for (ms, height) in shape.clicks { body[rate * ms / 1000] = height }
  List.filled(shape.silence, F32(0)) + body
}

// Reads a WAV file that's in memory.
pub fn decode(bytes: [u8]) -> Sound {
  layout = wav.layout_of(bytes)
  var samples = List.filled(layout.count, F32(0))
  layout.convert(bytes[layout.start..][..layout.count * layout.sample_size()], edit samples)
  Sound { rate: layout.rate, samples, encoding: layout.encoding }
}

pub fn chunk(name: Str, contents: [u8]) -> List<u8> {
  padding = List.filled(contents.size % 2, u8(0))
  concat([name, u32(contents.size).le_bytes(), contents, padding])
}

pub fn format(tag: u16, bits: u16, channels: u16 = 1, rate: u32 = 8000) -> List<u8> {
  var out = List<u8>()
  out.put_le16(tag)
  out.put_le16(channels)
  out.put_le32(rate)
  out.put_le32(rate * u32(channels * bits / 8))
  out.put_le16(channels * bits / 8)
  out.put_le16(bits)
  out
}

pub fn file(format_chunk: [u8], samples: [u8]) -> List<u8> {
  chunks = concat([chunk("fmt ", format_chunk), chunk("note", "odd"), chunk("data", samples)])
  chunk("RIFF", concat(["WAVE", chunks]))
}

// Returns a WAV file that stores these very values, as integers of that many bits.
pub fn integer_file(bits: u16, values: [Int], rate: u32 = 8000) -> List<u8> {
  var stored = List<u8>()
  for value in values { stored.extend(u32.wrap(value).le_bytes()[..bits / 8]) }
  file(format(1, bits, rate: rate), stored)
}

pub fn float_file(samples: [F32], rate: Rate = 8000) -> List<u8> {
  wav.header(rate, samples.size) + wav.sample_bytes(samples)
}
