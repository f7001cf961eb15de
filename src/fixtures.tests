// Made-up responses, taps and WAV files, for the tests of several modules.

import random
import ./bands { PerBand, band_count }
import ./biquads { Bank, silent_row }
import ./taps { Gain }
import ./wav { Rate, Sound }

pub fn gain_of(value: F64) -> Gain { Gain.nearest(value) else panic("it's in range") }

// Returns a second of noise, in which each band starts at its own height and fades by 60 dB in its
// own number of seconds.
pub fn fading_noise(seed: Int, rate: Rate, heights: PerBand, seconds: PerBand) -> List<F32> {
  var rng = random.new(seed), bank = Bank.new(bands.filters(rate, 2))
  var rows = List.filled_by(rate, n => {
    var row = silent_row
    for band in 0..band_count {
      row[band] = rng.normal() * heights[band] * (-6.9 * F64(n) / F64(rate) / seconds[band]).exp()
    }

    row
  })

  bank.run(edit rows)
  rows.map(row => F32(row.sum()))
}

// Reads a WAV file that's in memory.
pub fn decode(bytes: [u8]) -> Sound {
  layout = wav.layout_of(bytes)
  var samples = List.filled(layout.count, F32(0))
  layout.convert(bytes[layout.start..][..layout.count * layout.sample_size()], edit samples)
  Sound { rate: layout.rate, samples, encoding: layout.encoding }
}

pub fn chunk(name: Str, contents: [u8]) -> List<u8> {
  padding = List.filled(contents.size % 2, u8(0))
  concat([name, u32(contents.size).le_bytes(), contents, padding])
}

pub fn format(tag: u16, bits: u16, channels: u16 = 1, rate: u32 = 8000) -> List<u8> {
  var out = List<u8>()
  out.put_le16(tag)
  out.put_le16(channels)
  out.put_le32(rate)
  out.put_le32(rate * u32(channels * bits / 8))
  out.put_le16(channels * bits / 8)
  out.put_le16(bits)
  out
}

pub fn file(format_chunk: [u8], samples: [u8]) -> List<u8> {
  chunks = concat([chunk("fmt ", format_chunk), chunk("note", "odd"), chunk("data", samples)])
  chunk("RIFF", concat(["WAVE", chunks]))
}

// Returns a WAV file that stores these very values, as integers of that many bits.
pub fn integer_file(bits: u16, values: [Int], rate: u32 = 8000) -> List<u8> {
  var stored = List<u8>()
  for value in values { stored.extend(u32.wrap(value).le_bytes()[..bits / 8]) }
  file(format(1, bits, rate: rate), stored)
}

pub fn float_file(samples: [F32], rate: Rate = 8000) -> List<u8> {
  wav.header(rate, samples.size) + wav.sample_bytes(samples)
}
