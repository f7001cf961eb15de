// Taps that are close in time reinforce or cancel each other. The energy of any set of taps in a
// band is the sum, over every pair of them, of their gains times their overlap. With the overlaps
// in a table, gains can be fitted without filtering anything.

import ./bands { Ceiling, PerBand, band_count, no_energy }
import ./biquads { Row, lane_count, silent_row }
import ./voices { Voice }
import ./wav { Rate }

pub type Overlaps {
  pub readonly rate: Rate,
  pub readonly ceiling: Ceiling?,

  // Taps that are this many samples apart, or more, don't overlap.
  pub readonly reach: Size,

  // Each voice's first sample, for a gain of 1.
  pub readonly first_samples: Row,

  // By the earlier tap's voice, the samples to the later tap, and that one's voice.
  products: List<List<[PerBand; lane_count]>>,
}

pub fn Overlaps.new(rate: Rate, ceiling: Ceiling? = none) -> Overlaps {
  reach = bands.ring_size(rate)
  var shapes = List.filled(reach, silent_row), bank = voices.bank(rate, ceiling)
  shapes[0] = [1.0; lane_count]
  bank.run(edit shapes)

  products = List.filled_by(lane_count, earlier => {
    metered = meter_both_ways(shapes.map(row => row[earlier]), rate)
    var by_lag = List.filled(reach, [no_energy; lane_count])
    for band in 0..band_count {
      for lag, row in against_voices(metered.map(row => row[band]), rate, ceiling) {
        for later in 0..lane_count { by_lag[lag][later][band] = row[later] }
      }
    }

    by_lag
  })

  Overlaps { rate, ceiling, reach, first_samples: shapes[0], products }
}

// Returns the overlap in each band of a tap in voice `a` and one in voice `b` that's `lag` samples
// later, or earlier if that's negative.
pub fn Overlaps.between(self, a: Voice, b: Voice, lag: Int) -> PerBand {
  if lag.abs() >= @reach { return no_energy }
  if lag >= 0 { @products[a][lag][b] } else { @products[b][-lag][a] }
}

// Returns a signal's overlap with a tap of each voice at each of its samples, as a weighted sum
// over the bands. The signal has to go on for `reach` samples past the last of those that matters.
pub fn Overlaps.with_signal(self, signal: [F64], weights: PerBand) -> List<Row> {
  against_voices(
    meter_both_ways(signal, @rate).map(row => weigh(row[..band_count], weights)),
    @rate,
    @ceiling,
  )
}

pub fn weigh(values: [F64], weights: PerBand) -> F64 {
  require values.size == band_count

  var sum = 0.0
  for band in 0..band_count { sum += values[band] * weights[band] }
  sum
}

// The pass backward stands for metering the other side of the overlap.
fn meter_both_ways(signal: [F64], rate: Rate) -> List<Row> {
  var rows = signal.map(sample => [sample; lane_count]), meter = bands.meter(rate)
  meter.run(edit rows)
  bands.meter(rate).run_backward(rows)
}

fn against_voices(signal: [F64], rate: Rate, ceiling: Ceiling?) -> List<Row> {
  voices.bank(rate, ceiling).run_backward(signal.map(sample => [sample; lane_count]))
}
