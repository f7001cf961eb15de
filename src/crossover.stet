// The filters of all five bands, folded into the eight lanes of one vector.
//
// A Bank gives each band a lane, so a middle band's high-pass and low-pass take turns while three
// lanes idle. Here lanes 0 to 2 have the middle bands' high-passes, and lanes 3 to 7 each band's
// last filter. Every number is rounded just as it is in a Bank.

import ./bands { Band, band_count }
import ./biquads { Biquad, Cell, Row, all_butterworth, flush, lane_count, silent_row }

// A high-pass hands a sample to its low-pass this many steps later, so that neither has to wait for
// the other. The middle bands have to be given their input that much early.
pub const lead = 8

// Where a band comes out.
pub fn lane_of(band: Band) -> Int { lane_count - band_count + band }

pub fn is_middle(band: Band) -> Bool { 0 < band < band_count - 1 }

// A Butterworth biquad in each lane. Its b2 is b0, and its b1 is b0 times a slope of 2 or -2.
pub type Section {
  b0: Row = silent_row,
  slope: Row = silent_row,
  a1: Row = silent_row,
  a2: Row = silent_row,
}

pub const mute = Section {}

pub spec fn Section.holds(self, lane: Int, biquad: Biquad) -> Bool {
  0 <= lane < lane_count
    and identical(@b0[lane], biquad.b0)
    and identical(@slope[lane], biquad.b1 / biquad.b0)
    and identical(@a1[lane], biquad.a1)
    and identical(@a2[lane], biquad.a2)
}

// `step` would quietly be another filter for any biquad that isn't a Butterworth one.
pub fn Section.set(edit self, lane: Size, biquad: Biquad) {
  require lane < lane_count
  proved require biquad.is_butterworth()

  claim @holds(lane, biquad)
  claim every other in 0..lane_count {
    every kept: Biquad {
      if other != lane and (old self).holds(other, kept) { @holds(other, kept) }
    }
  }

  @b0[lane] = biquad.b0
  @slope[lane] = biquad.b1 / biquad.b0
  @a1[lane] = biquad.a1
  @a2[lane] = biquad.a2
}

pub inline fn Section.step(self, edit near: Row, edit far: Row, x: Row) -> Row {
  // Each lane is its own biquad, whatever the others hold.
  claim every k in 0..lane_count {
    every biquad: Biquad {
      was = Cell { near: (old near)[k], far: (old far)[k] }
      if @holds(k, biquad) {
        identical(result[k], was.output(biquad, x[k]))
          and identical(Cell { near: near[k], far: far[k] }, was.after(biquad, x[k]))
      }
    }
  }

  var y = silent_row
  for k in 0..lane_count {
    scaled = @b0[k] * x[k]
    y[k] = scaled + near[k]

    // Doubling is exact, so this is the one product that can be fused without changing an answer.
    near[k] = @slope[k].mul_add(scaled, far[k]) - @a1[k] * y[k]
    far[k] = scaled - @a2[k] * y[k]
  }

  y
}

// The band's last biquads are in its own lane, and a middle band's first ones in a spare lane.
pub spec fn holds_band(sections: [Section], band: Band, chain: [Biquad]) -> Bool {
  chain.size >= sections.size and every i, section in sections {
    section.holds(lane_of(band), chain[chain.size - sections.size + i])
      and if is_middle(band) { section.holds(band - 1, chain[i]) }
  }
}

// Folds the chains of `bands.filters`, which has to have been asked for n sections.
pub fn fold<n>(chains: [List<Biquad>]) -> [Section; n] {
  proved require chains.size == band_count, every band in 0..band_count { chains[band].size >= n }
  proved require every chain in chains { all_butterworth(chain) }

  claim every band in 0..band_count { holds_band(result, band, chains[band]) }

  var sections = [mute; n]
  for band in 0..band_count {
    for i, edit section in sections {
      if is_middle(band) { section.set(band - 1, chains[band][i]) }
      section.set(lane_of(band), chains[band].last_items(n)[i])
    }
  }

  sections
}

// What n sections remember, and their last `lead` rows of output.
pub data Memory<n> {
  near: [Row; n] = [silent_row; n],
  far: [Row; n] = [silent_row; n],
  recent: [Row; lead] = [silent_row; lead],
}

pub spec fn Memory.cell(self, section: Int, lane: Int) -> Cell {
  require 0 <= section < n, 0 <= lane < lane_count

  Cell { near: @near[section][lane], far: @far[section][lane] }
}

// What a lane's first `count` biquads make of x.
pub spec fn Memory.passed(self, lane: Int, chain: [Biquad], x: F64, count: Int) -> F64 {
  require 0 <= count <= n <= chain.size, 0 <= lane < lane_count

  if count == 0 { return x }
  @cell(count - 1, lane).output(chain[count - 1], @passed(lane, chain, x, count - 1))
}

// Since it was `was`, that lane has passed x through the chain's first n biquads, and given y.
spec fn Memory.has_run(self, was: Memory<n>, lane: Int, chain: [Biquad], x: F64, y: F64) -> Bool {
  require n <= chain.size, 0 <= lane < lane_count

  identical(y, was.passed(lane, chain, x, n)) and every i in 0..n {
    identical(@cell(i, lane), was.cell(i, lane).after(chain[i], was.passed(lane, chain, x, i)))
  }
}

// The same of a whole band. A middle one's low-pass gets what its high-pass gave `lead` steps ago.
pub spec fn Memory.has_stepped(
  self,
  was: Memory<n>,
  band: Band,
  chain: [Biquad],
  phase: Int,
  x: F64,
  y: F64,
) -> Bool {
  require n <= chain.size, 0 <= phase < lead

  last = chain[chain.size - n..]
  if not is_middle(band) { return @has_run(was, lane_of(band), last, x, y) }
  @has_run(was, band - 1, chain, x, @recent[phase][band - 1])
    and @has_run(was, lane_of(band), last, was.recent[phase][band - 1], y)
    and every other in 0..lead {
      other == phase or identical(@recent[other], was.recent[other])
    }
}

// Filters one sample of each band. `phase` is the number of the step, modulo `lead`.
pub inline fn Memory.step(edit self, sections: [Section; n], phase: Size, x: Row) -> Row {
  require phase < lead

  claim every band in 0..band_count {
    every chain: List<Biquad> {
      if holds_band(sections, band, chain) {
        @has_stepped(old self, band, chain, phase, x[lane_of(band)], result[lane_of(band)])
      }
    }
  }

  passed = @recent[phase]
  var row: Row = [x[4], x[5], x[6], x[3], passed[0], passed[1], passed[2], x[7]]
  for i in 0..n { row = sections[i].step(edit @near[i], edit @far[i], row) }
  @recent[phase] = row
  row
}

pub inline fn Memory.flush(edit self) {
  claim identical(@recent, old @recent)
  claim every i in 0..n {
    every k in 0..lane_count { identical(@cell(i, k), (old self).cell(i, k).flushed()) }
  }

  for i in 0..n {
    flush(edit @near[i])
    flush(edit @far[i])
  }
}
