// Taps that are close in time reinforce or cancel each other. The energy of any set of taps in a
// band is the sum, over every pair of them, of their gains times their overlap. With the overlaps
// in a table, gains can be fitted without filtering anything.

import parallel
import ./bands { Ceiling, PerBand, band_count, no_energy }
import ./biquads { Row, lane_count, silent_row }
import ./voices { Voice }
import ./wav { Rate }

pub type Overlaps {
  pub readonly rate: Rate,
  pub readonly ceiling: Ceiling?,

  // Taps that are this many samples apart, or more, don't overlap.
  pub readonly reach: Size,

  // Each voice's first sample, for a gain of 1.
  pub readonly first_samples: Row,

  // By the earlier tap's voice, the later one's, and the samples between them. Each pair of voices
  // has `stride` of those, which are zero from `reach` on.
  stride: Size,
  products: List<PerBand>,
  largest: List<List<PerBand>>,
}

pub const bound_step = 64

pub fn Overlaps.new(rate: Rate, ceiling: Ceiling? = none) -> Overlaps {
  reach = bands.ring_size(rate)
  var shapes = List.filled(reach, silent_row), bank = voices.bank(rate, ceiling)
  shapes[0] = [1.0; lane_count]
  bank.run(edit shapes)

  stride = (reach + 1).round_up(bound_step)
  var products = List.filled(lane_count * lane_count * stride, no_energy)
  products.parallel_chunks(lane_count * stride, (start, edit by_later) => {
    earlier = start / (lane_count * stride)
    metered = meter_both_ways(shapes.map(row => row[earlier]), rate)
    for band in 0..band_count {
      for lag, row in against_voices(metered.map(row => row[band]), rate, ceiling) {
        for later in 0..lane_count { by_later[later * stride + lag][band] = row[later] }
      }
    }
  })

  one_sided = parallel.filled_by(lane_count * lane_count, pair => {
    bounds_of(products[pair * stride..(pair + 1) * stride])
  })

  largest = List.filled_by(lane_count * lane_count, pair => {
    opposite = one_sided[pair % lane_count * lane_count + pair / lane_count]
    List.filled_by(opposite.size, i => larger(one_sided[pair][i], opposite[i]))
  })

  Overlaps { rate, ceiling, reach, first_samples: shapes[0], stride, products, largest }
}

simd fn bounds_of(products: [PerBand]) -> List<PerBand> {
  var bounds = List.filled(products.size / bound_step, no_energy), most = no_energy
  for i in reverse 0..bounds.size {
    for product in products[i * bound_step..(i + 1) * bound_step] { most = larger(product, most) }
    bounds[i] = most
  }

  bounds
}

inline fn larger(product: PerBand, bound: PerBand) -> PerBand {
  var most = no_energy
  for band in 0..band_count {
    most[band] = if product[band].abs() > bound[band] { product[band].abs() } else { bound[band] }
  }

  most
}

// Returns `between(a, b, lag)` for each lag from 0 on, up to a multiple of `bound_step`.
pub fn Overlaps.by_lag(self, a: Voice, b: Voice) -> [PerBand] {
  @products[(a * lane_count + b) * @stride..][..@stride]
}

// For each multiple of `bound_step`, returns the greatest size that an overlap of these voices has
// in each band, if the taps are that far apart or further, in either order.
pub fn Overlaps.bounds(self, a: Voice, b: Voice) -> [PerBand] { @largest[a * lane_count + b] }

// Returns the overlap in each band of a tap in voice `a` and one in voice `b` that's `lag` samples
// later, or earlier if that's negative.
pub inline fn Overlaps.between(self, a: Voice, b: Voice, lag: Int) -> PerBand {
  @at(@place(a, b, lag))
}

// The table is too large for a core's cache, so to read much of it, first fetch all the places.
pub inline fn Overlaps.fetch(self, a: Voice, b: Voice, lag: Int) -> Int {
  place = @place(a, b, lag)
  @products.prefetch(place)
  place
}

pub inline fn Overlaps.at(self, place: Int) -> PerBand { @products[place] }

inline fn Overlaps.place(self, a: Voice, b: Voice, lag: Int) -> Int {
  pair = if lag >= 0 { a * lane_count + b } else { b * lane_count + a }
  pair * @stride + min(lag.abs(), @reach)
}

pub fn weigh(values: [F64], weights: PerBand) -> F64 {
  require values.size == band_count

  var sum = 0.0
  for band in 0..band_count { sum += values[band] * weights[band] }
  sum
}

// The pass backward stands for metering the other side of the overlap.
fn meter_both_ways(signal: [F64], rate: Rate) -> List<Row> {
  var rows = signal.map(sample => [sample; lane_count]), meter = bands.meter(rate)
  meter.run(edit rows)
  bands.meter(rate).run_backward(rows)
}

fn against_voices(signal: [F64], rate: Rate, ceiling: Ceiling?) -> List<Row> {
  voices.bank(rate, ceiling).run_backward(signal.map(sample => [sample; lane_count]))
}
