// Made-up responses, for the tests of several modules.

import random
import ./bands { PerBand, band_count }
import ./biquads { Bank, silent_row }
import ./wav { Rate, Sound }

// Returns a second of noise, in which each band starts at its own height and fades by 60 dB in its
// own number of seconds.
pub fn fading_noise(seed: Int, rate: Rate, heights: PerBand, seconds: PerBand) -> List<F32> {
  var rng = random.new(seed), bank = Bank.new(bands.filters(rate, 2))
  var rows = List.filled_by(rate, n => {
    var row = silent_row
    for band in 0..band_count {
      row[band] = rng.normal() * heights[band] * (-6.9 * F64(n) / F64(rate) / seconds[band]).exp()
    }

    row
  })

  bank.run(edit rows)
  rows.map(row => F32(row.sum()))
}

// Reads a WAV file that's in memory.
pub fn decode(file: [u8]) -> Sound {
  layout = wav.layout_of(file)
  var samples = List.filled(layout.count, F32(0))
  layout.convert(file[layout.start..][..layout.count * layout.sample_size()], edit samples)
  Sound { rate: layout.rate, samples }
}
