// The filters of all five bands, folded into the eight lanes of one vector.
//
// A Bank gives each band a lane, so a middle band's high-pass and low-pass take turns while three
// lanes idle. Here lanes 0 to 2 have the middle bands' high-passes, and lanes 3 to 7 each band's
// last filter. Every number is rounded just as it is in a Bank.

import ./bands { Band, band_count }
import ./biquads { Biquad, Row, all_butterworth, flush, lane_count, silent_row }

// A high-pass hands a sample to its low-pass this many steps later, so that neither has to wait for
// the other. The middle bands have to be given their input that much early.
pub const lead = 8

// Where a band comes out.
pub fn lane_of(band: Band) -> Int { lane_count - band_count + band }

pub fn is_middle(band: Band) -> Bool { 0 < band < band_count - 1 }

// A Butterworth biquad in each lane. Its b2 is b0, and its b1 is b0 times a slope of 2 or -2.
pub type Section {
  b0: Row = silent_row,
  slope: Row = silent_row,
  a1: Row = silent_row,
  a2: Row = silent_row,
}

pub const mute = Section {}

// `step` would quietly be another filter for any biquad that isn't a Butterworth one.
pub fn Section.set(edit self, lane: Size, biquad: Biquad) {
  require lane < lane_count
  proved require biquad.is_butterworth()

  @b0[lane] = biquad.b0
  @slope[lane] = biquad.b1 / biquad.b0
  @a1[lane] = biquad.a1
  @a2[lane] = biquad.a2
}

pub inline fn Section.step(self, edit near: Row, edit far: Row, x: Row) -> Row {
  var y = silent_row
  for k in 0..lane_count {
    scaled = @b0[k] * x[k]
    y[k] = scaled + near[k]

    // Doubling is exact, so this is the one product that can be fused without changing an answer.
    near[k] = @slope[k].mul_add(scaled, far[k]) - @a1[k] * y[k]
    far[k] = scaled - @a2[k] * y[k]
  }

  y
}

// Folds the chains of `bands.filters`, which has to have been asked for n sections.
pub fn fold<n>(chains: [List<Biquad>]) -> [Section; n] {
  require chains.size == band_count, every band in 0..band_count { chains[band].size >= n }
  proved require every chain in chains { all_butterworth(chain) }

  var sections = [mute; n]
  for band in 0..band_count {
    for i, edit section in sections {
      if is_middle(band) { section.set(band - 1, chains[band][i]) }
      section.set(lane_of(band), chains[band].last_items(n)[i])
    }
  }

  sections
}

// What n sections remember, and their last `lead` rows of output.
pub data Memory<n> {
  near: [Row; n] = [silent_row; n],
  far: [Row; n] = [silent_row; n],
  recent: [Row; lead] = [silent_row; lead],
}

// Filters one sample of each band. `phase` is the number of the step, modulo `lead`.
pub inline fn Memory.step(edit self, sections: [Section; n], phase: Size, x: Row) -> Row {
  require phase < lead

  passed = @recent[phase]
  var row: Row = [x[4], x[5], x[6], x[3], passed[0], passed[1], passed[2], x[7]]
  for i in 0..n { row = sections[i].step(edit @near[i], edit @far[i], row) }
  @recent[phase] = row
  row
}

pub inline fn Memory.flush(edit self) {
  for i in 0..n {
    flush(edit @near[i])
    flush(edit @far[i])
  }
}
