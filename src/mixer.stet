// Runs the filters of all eight voices, eight samples at a time. It gives the numbers that
// `voices.bank` does in half the instructions, but some voices need their input early.

import ./bands { Ceiling, band_count }
import ./biquads { Row, flush, lane_count, silent_row }
import ./crossover { Section }
import ./voices { Voice, sections }
import ./wav { Rate }

pub const tile_size = crossover.lead

// Eight samples of each voice.
pub type Tile = [Row; lane_count]

pub const silent_tile: Tile = [silent_row; lane_count]

// A state can't fade from negligible to subnormal in this many tiles.
pub const tiles_per_flush = 16

pub type Mixer {
  bands: [Section; sections],

  // Lanes 0 to 2 have the sharp and the muffled voices' single poles.
  pole_gain: Row,
  pole_kept: Row,

  // A ceiling's three sections for both muffled voices, in lanes 1 to 6. A sample moves two lanes
  // on at each step.
  cut: Section,
  has_cut: Bool,
}

// All that a mixer's output depends on, besides the input that's still to come.
pub type Memory {
  bands: crossover.Memory<sections> = crossover.Memory<sections> {},
  pole: Row = silent_row,
  cut_near: Row = silent_row,
  cut_far: Row = silent_row,
  cut_output: Row = silent_row,
}

pub const at_rest = Memory {}

pub fn Mixer.new(rate: Rate, ceiling: Ceiling?) -> Mixer {
  chains = voices.chains(rate, ceiling)
  var pole_gain = silent_row, pole_kept = silent_row, cut = crossover.mute
  pole_gain[voices.sharp] = 1.0
  for voice in voices.muffled {
    pole_gain[voice] = chains[voice][0].b0
    pole_kept[voice] = -chains[voice][0].a1
    for i, biquad in chains[voice][1..] { cut.set(voice + 2 * i, biquad) }
  }

  folded = crossover.fold<sections>(chains.last_items(band_count))
  Mixer { bands: folded, pole_gain, pole_kept, cut, has_cut: ceiling is not none }
}

// How many samples early a voice's input has to come. It's at most `tile_size`.
pub fn Mixer.lead(self, voice: Voice) -> Size {
  if voices.muffled.has(voice) {
    return if @has_cut { sections - 1 } else { 0 }
  }

  if voices.of_band(0) < voice < voices.of_band(band_count - 1) { crossover.lead } else { 0 }
}

// Passes each voice's input through its filter, and adds the voices together.
pub simd fn Mixer.mix<n>(self, edit saved: Memory, inputs: [[F32; n]], edit out: [F32]) {
  require inputs.size == lane_count, out.size <= n, out.size % tile_size == 0

  var memory = copy saved
  for number in 0..out.size / tile_size {
    start = number * tile_size
    var tile = silent_tile
    for voice in 0..lane_count {
      for k in 0..tile_size { tile[voice][k] = F64(inputs[voice][start + k]) }
    }

    colored = @color(edit memory, tile, number)
    var total = copy colored[0]
    for voice in 1..lane_count {
      for k in 0..tile_size { total[k] += colored[voice][k] }
    }

    for k in 0..tile_size { out[start + k] = F32(total[k]) }
  }

  saved = memory
}

// Filters the next tile, which has that number in a run of them.
pub inline fn Mixer.color(self, edit memory: Memory, tile: Tile, number: Size) -> Tile {
  if number % tiles_per_flush == 0 {
    memory.bands.flush()
    flush(edit memory.pole)
    flush(edit memory.cut_near)
    flush(edit memory.cut_far)
  }

  var rows = transposed(tile)
  for phase in 0..tile_size {
    banded = memory.bands.step(@bands, phase, rows[phase])
    muffled = @muffle(edit memory, rows[phase])
    for k in 0..lane_count {
      rows[phase][k] = if k < lane_count - band_count { muffled[k] } else { banded[k] }
    }
  }

  transposed(rows)
}

inline fn Mixer.muffle(self, edit memory: Memory, x: Row) -> Row {
  var y = silent_row
  for k in 0..lane_count {
    y[k] = @pole_gain[k] * x[k] + memory.pole[k]
    memory.pole[k] = @pole_kept[k] * y[k]
  }

  if not @has_cut { return y }
  passed = memory.cut_output
  input: Row = [y[0], y[1], y[2], passed[1], passed[2], passed[3], passed[4], y[7]]
  cut = @cut.step(edit memory.cut_near, edit memory.cut_far, input)
  memory.cut_output = cut
  [y[0], cut[5], cut[6], y[3], y[4], y[5], y[6], y[7]]
}

pub inline fn transposed(tile: Tile) -> Tile {
  var flipped = silent_tile
  for i in 0..lane_count {
    for k in 0..lane_count { flipped[i][k] = tile[k][i] }
  }

  flipped
}
