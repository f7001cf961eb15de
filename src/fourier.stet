// The power spectrum of a whole sound, as bins in 64-bit floats. Frequencies are in cycles per
// sample, and density.stet fills in those between the bins.
//
// One transform as long as the sound would take many times the sound's memory. So the sound is
// wrapped around a short one, which then gives a comb of evenly spaced bins. Each lane has the comb
// at another shift, and a few passes fill in all the bins.

import math
import ./biquads { Row, lane_count, silent_row }
import ./complex { Complex, delayed }

// Bins divide the frequencies from 0 to 1 evenly, and each has the power gain at its middle.
pub type Powers { pub readonly bin_count: Size, lowest: List<F64> }

// Those below 0 or above one half mirror the others.
pub fn Powers.at(self, bin: Int) -> F64 {
  @lowest[if bin < 0 { -1 - bin } else { min(bin, @bin_count - 1 - bin) }]
}

pub fn Powers.sum(self, start: Size, end: Size) -> F64 { math.sum(@lowest[start..end]) }

// A lane gives two combs, since it gives each bin's mirror image too.
const combs_per_pass = 2 * lane_count

// More passes take less memory, but each reads the whole sound.
const least_passes = 4

// It has at least `least_bins`, and only keeps those that start below the frequency `top`.
pub fn Powers.of(samples: [F32], least_bins: Size, top: F64) -> Powers {
  // Each comb has this many teeth, and there's a row for each.
  var size: Size = tile_size
  while 2 * size * least_passes * combs_per_pass <= least_bins { size *= 2 }
  passes = least_bins.ceil_div(size * combs_per_pass)
  combs = passes * combs_per_pass
  bin_count = combs * size
  kept = (min(top, 0.5) * F64(bin_count)).ceil().to_int() else panic("it's under the count")

  teeth = bit_reversed(size)
  roots = List.filled_by(size / 2, block => delayed(1.0 / F64(size), teeth[2 * block]))
  var lowest = List.filled(kept.round_up(combs), 0.0), rows = List.filled(size, Lanes {})
  for first in 0..passes * lane_count by lane_count {
    var shifts = silent_row
    for k in 0..lane_count { shifts[k] = (F64(first + k) + 0.5) / F64(bin_count) }
    wrap(samples, shifts, edit rows)
    transform(edit rows, roots, 0)

    for tooth in 0..kept.ceil_div(combs) {
      (row, mirror) = (rows[teeth[tooth]], rows[teeth[size - 1 - tooth]])
      edit bins = lowest[tooth * combs..][..combs]
      for k in 0..lane_count {
        bins[first + k] = row.power(k)
        bins[combs - 1 - first - k] = mirror.power(k)
      }
    }
  }

  Powers { bin_count, lowest }
}

// The numbers under a power of two, in the order that a transform leaves its results.
fn bit_reversed(size: Size) -> List<Size> {
  var order: List<Size> = [0]
  while order.size < size { order = order.map(n => 2 * n) + order.map(n => 2 * n + 1) }
  order
}

// A complex number in each lane.
type Lanes { re: Row = silent_row, im: Row = silent_row }

inline fn Lanes.at(self, k: Int) -> Complex { Complex { re: @re[k], im: @im[k] } }

inline fn Lanes.set(edit self, k: Int, value: Complex) { (@re[k], @im[k]) = (value.re, value.im) }

inline fn Lanes.power(self, k: Int) -> F64 { @re[k] * @re[k] + @im[k] * @im[k] }

fn Lanes.delayed(frequencies: Row, delay: Size) -> Lanes {
  var lanes = Lanes {}
  for k in 0..lane_count { lanes.set(k, delayed(frequencies[k], delay)) }
  lanes
}

// This many rows stay in registers while each lap of the sound is added to them.
const tile_size = 8

// Lowers the sound's frequencies by each lane's shift, and adds it up in laps around the rows.
simd fn wrap(samples: [F32], shifts: Row, edit rows: [Lanes]) {
  size = rows.size
  laps = List.filled_by(samples.size.ceil_div(size), lap => Lanes.delayed(shifts, lap * size))
  step = Lanes.delayed(shifts, 1)
  var turn = Lanes.delayed(shifts, 0)
  for start in 0..size by tile_size {
    var sums = [Lanes {}; tile_size]
    for number, lap in laps {
      at = number * size + start
      var tile = [0.0; tile_size]
      if at + tile_size <= samples.size {
        samples.prefetch(at + 4 * tile_size)
        for i in 0..tile_size { tile[i] = F64(samples[at + i]) }
      } else {
        for i in 0..tile_size { tile[i] = F64(samples.get(at + i) else 0.0) }
      }

      for i in 0..tile_size { sums[i].add_scaled(lap, tile[i]) }
    }

    for i in 0..tile_size {
      for k in 0..lane_count { rows[start + i].set(k, sums[i].at(k).times(turn.at(k))) }
      for k in 0..lane_count { turn.set(k, turn.at(k).times(step.at(k))) }
    }
  }
}

inline fn Lanes.add_scaled(edit self, more: Lanes, scale: F64) {
  for k in 0..lane_count { @re[k] = more.re[k].mul_add(scale, @re[k]) }
  for k in 0..lane_count { @im[k] = more.im[k].mul_add(scale, @im[k]) }
}

// A fast Fourier transform of each lane. It halves each block of rows by that block's root, twice
// in each pass over them.
simd fn transform(edit rows: [Lanes], roots: [Complex], block: Size) {
  if rows.size == 2 {
    (rows[0], rows[1]) = butterfly(rows[0], rows[1], roots[block])
  }

  if rows.size <= 2 { return }
  quarter = rows.size / 4
  (root, left, right) = (roots[block], roots[2 * block], roots[2 * block + 1])
  for i in 0..quarter {
    (a, c) = butterfly(rows[i], rows[2 * quarter + i], root)
    (b, d) = butterfly(rows[quarter + i], rows[3 * quarter + i], root)
    (rows[i], rows[quarter + i]) = butterfly(a, b, left)
    (rows[2 * quarter + i], rows[3 * quarter + i]) = butterfly(c, d, right)
  }

  for n in 0..4 {
    transform(edit rows[n * quarter..][..quarter], roots, 4 * block + n)
  }
}

inline fn butterfly(first: Lanes, second: Lanes, root: Complex) -> (Lanes, Lanes) {
  var sum = Lanes {}, difference = Lanes {}
  for k in 0..lane_count {
    (a, b) = (first.at(k), second.at(k).times(root))
    sum.set(k, Complex { re: a.re + b.re, im: a.im + b.im })
    difference.set(k, Complex { re: a.re - b.re, im: a.im - b.im })
  }

  (sum, difference)
}
