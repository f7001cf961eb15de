// The power spectrum of a whole sound, in 64-bit floats. Frequencies are in cycles per sample.
//
// One transform as long as the sound would take many times the sound's memory. So the sound is
// wrapped around a short one, which then gives a comb of evenly spaced bins. Each lane has the comb
// at another shift, and a few passes fill in all the bins.

import ./biquads { Row, lane_count, silent_row }
import ./spectra { Complex, delayed }

// Bins divide the frequencies from 0 to 1 evenly, and each has the power gain at its middle.
pub type Powers { pub readonly bin_count: Size, lowest: List<F64> }

// Those below 0 or above one half mirror the others.
pub fn Powers.at(self, bin: Int) -> F64 { @lowest[mirrored(bin, @bin_count)] }

fn mirrored(bin: Int, bin_count: Size) -> Int {
  if bin < 0 { -1 - bin } else { min(bin, bin_count - 1 - bin) }
}

// A lane gives two combs, since it gives each bin's mirror image too.
const combs_per_pass = 2 * lane_count

// More passes take less memory, but each reads the whole sound.
const least_passes = 4

// It has at least `least_bins`, and only keeps those that start below the frequency `top`.
pub fn Powers.of(samples: [F32], least_bins: Size, top: F64) -> Powers {
  var size: Size = 1
  while 2 * size * least_passes * combs_per_pass <= least_bins { size *= 2 }
  passes = least_bins.ceil_div(size * combs_per_pass)
  bin_count = passes * combs_per_pass * size
  kept = (min(top, 0.5) * F64(bin_count)).ceil().to_int() else panic("it's under the count")

  teeth = bit_reversed(size)
  roots = List.filled_by(size / 2, block => delayed(1.0 / F64(size), teeth[2 * block]))
  var lowest = List.filled(kept, 0.0), rows = List.filled(size, Lanes {})
  for first in 0..passes * lane_count by lane_count {
    var shifts = silent_row
    for k in 0..lane_count { shifts[k] = (F64(first + k) + 0.5) / F64(bin_count) }
    wrap(samples, shifts, edit rows)
    transform(edit rows, roots, 0)
    for i, row in rows {
      for k in 0..lane_count {
        bin = mirrored(teeth[i] * passes * combs_per_pass + first + k, bin_count)
        if bin < kept { lowest[bin] = row.re[k] * row.re[k] + row.im[k] * row.im[k] }
      }
    }
  }

  Powers { bin_count, lowest }
}

// The numbers under a power of two, in the order that a transform leaves its results.
fn bit_reversed(size: Size) -> List<Size> {
  var order: List<Size> = [0]
  while order.size < size { order = order.map(n => 2 * n) + order.map(n => 2 * n + 1) }
  order
}

// A complex number in each lane.
type Lanes { re: Row = silent_row, im: Row = silent_row }

inline fn Lanes.at(self, k: Int) -> Complex { Complex { re: @re[k], im: @im[k] } }

inline fn Lanes.set(edit self, k: Int, value: Complex) { (@re[k], @im[k]) = (value.re, value.im) }

fn Lanes.delayed(frequencies: Row, delay: Size) -> Lanes {
  var lanes = Lanes {}
  for k in 0..lane_count { lanes.set(k, delayed(frequencies[k], delay)) }
  lanes
}

// This many rows stay in the fastest cache while each lap of the sound is added to them.
const rows_at_once = 128

// Lowers the sound's frequencies by each lane's shift, and adds it up in laps around the rows.
simd fn wrap(samples: [F32], shifts: Row, edit rows: [Lanes]) {
  size = rows.size
  laps = List.filled_by(samples.size.ceil_div(size), lap => Lanes.delayed(shifts, lap * size))
  step = Lanes.delayed(shifts, 1)
  var turn = Lanes.delayed(shifts, 0)
  for start in 0..size by rows_at_once {
    edit part = rows[start..min(start + rows_at_once, size)]
    part.fill(Lanes {})
    for number, lap in laps {
      (re, im) = (lap.re, lap.im)
      source = samples[min(number * size + start, samples.size)..].first_items(part.size)
      for i, sample in source {
        edit row = part[i]
        for k in 0..lane_count { row.re[k] += F64(sample) * re[k] }
        for k in 0..lane_count { row.im[k] += F64(sample) * im[k] }
      }
    }

    for edit row in part {
      for k in 0..lane_count { row.set(k, row.at(k).times(turn.at(k))) }
      for k in 0..lane_count { turn.set(k, turn.at(k).times(step.at(k))) }
    }
  }
}

// A fast Fourier transform of each lane. It halves each block of rows by that block's root.
simd fn transform(edit rows: [Lanes], roots: [Complex], block: Size) {
  half = rows.size / 2
  if half == 0 { return }
  root = roots[block]
  for i in 0..half {
    var sum = copy rows[i], difference = copy rows[half + i]
    for k in 0..lane_count {
      (a, b) = (sum.at(k), difference.at(k).times(root))
      sum.set(k, Complex { re: a.re + b.re, im: a.im + b.im })
      difference.set(k, Complex { re: a.re - b.re, im: a.im - b.im })
    }

    (rows[i], rows[half + i]) = (sum, difference)
  }

  transform(edit rows[..half], roots, 2 * block)
  transform(edit rows[half..], roots, 2 * block + 1)
}
