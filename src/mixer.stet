// Runs the filters of all eight voices, eight samples at a time. It gives the numbers that
// `voices.bank` does in half the instructions, but some voices need their input early.

part mixer_proof

import ./bands { Ceiling, band_count }
import ./biquads { Biquad, Cell, Row, flush, lane_count, silent_row }
import ./crossover { Section }
import ./plain_voice as plain { Stage }
import ./voices { Voice, sections }
import ./wav { Rate }

pub const tile_size = crossover.lead

// Eight samples of each voice.
pub type Tile = [Row; lane_count]

pub const silent_tile: Tile = [silent_row; lane_count]

// A state can't fade from negligible to subnormal in this many tiles.
pub const tiles_per_flush = 16

pub type Mixer {
  bands: [Section; sections],

  // Lanes 0 to 2 have the sharp and the muffled voices' single poles.
  pole_gain: Row,
  pole_kept: Row,

  // A ceiling's three sections for both muffled voices, in lanes 1 to 6. A sample moves two lanes
  // on at each step.
  cut: Section,
  has_cut: Bool,

  pub readonly chains: ProofOnly<List<List<Biquad>>>,  // By voice.
}
  // Its lanes hold those chains.
  claim @chains.size == lane_count
  claim every band in 0..band_count {
    chain = @chains[voices.of_band(band)]
    chain.size == (if crossover.is_middle(band) { 2 * sections } else { sections })
      and crossover.holds_band(@bands, band, chain)
  }

  claim @chains[0].size == 0, identical(@pole_gain[0], 1.0), identical(@pole_kept[0], 0.0)
  claim every voice in 1..3 {
    chain = @chains[voice]
    chain.size == (if @has_cut { 1 + sections } else { 1 })
      and identical(chain[0], Biquad { b0: @pole_gain[voice], a1: chain[0].a1 })
      and identical(@pole_kept[voice], -chain[0].a1)
      and every i in 1..chain.size { @cut.holds(voice + 2 * (i - 1), chain[i]) }
  }

// All that a mixer's output depends on, besides the input that's still to come.
pub type Memory {
  bands: crossover.Memory<sections> = crossover.Memory<sections> {},
  pole: Row = silent_row,
  cut_near: Row = silent_row,
  cut_far: Row = silent_row,
  cut_output: Row = silent_row,
}

pub const at_rest = Memory {}

pub fn Mixer.new(rate: Rate, ceiling: Ceiling?) -> Mixer {
  claim identical(result.chains, voices.chains(rate, ceiling))

  chains = voices.chains(rate, ceiling)
  var pole_gain = silent_row, pole_kept = silent_row, cut = crossover.mute
  pole_gain[voices.sharp] = 1.0
  for voice in voices.muffled {
    pole_gain[voice] = chains[voice][0].b0
    pole_kept[voice] = -chains[voice][0].a1
    for i, biquad in chains[voice][1..] {
      invariant every done in 1..i + 1 { cut.holds(voice + 2 * (done - 1), chains[voice][done]) }
      invariant voice == 1
        or every done in 1..chains[1].size { cut.holds(1 + 2 * (done - 1), chains[1][done]) }

      cut.set(voice + 2 * i, biquad)
    }
  }

  folded = crossover.fold<sections>(chains.last_items(band_count))
  Mixer {
    bands: folded,
    pole_gain,
    pole_kept,
    cut,
    has_cut: ceiling is not none,
    chains: proof_only(chains),
  }
}

// How many samples early a voice's input has to come. It's at most `tile_size`.
pub fn Mixer.lead(self, voice: Voice) -> Size {
  // That's just how long its samples wait between its biquads.
  claim result == @stages(at_rest, voice, 0).sum(stage => stage.waiting.size)

  if voices.muffled.has(voice) {
    return if @has_cut { sections - 1 } else { 0 }
  }

  if voices.of_band(0) < voice < voices.of_band(band_count - 1) { crossover.lead } else { 0 }
}

// Passes each voice's input through its filter, and adds the voices together.
pub simd fn Mixer.mix<n>(self, edit saved: Memory, inputs: [[F32; n]], edit out: [F32]) {
  require inputs.size == lane_count, out.size <= n, out.size % tile_size == 0

  // It gives the plain filters' samples, and leaves their memory for the next call.
  spec filters = @filters(old saved)
  spec given = rows_of(inputs)
  claim every i, sample in out {
    identical(sample, F32(plain.mixed(filters, given, lane_count - 1, i)))
  }

  claim identical(@filters(saved), plain.all_reached(filters, given, out.size))

  var memory = copy saved
  for number in 0..out.size / tile_size {
    invariant every voice in 0..lane_count {
      identical(
        @stages(memory, voice, 0),
        plain.reached(@stages(saved, voice, 0), inputs[voice], number * tile_size),
      )
    }

    start = number * tile_size
    tile = tile_at(inputs, start)
    colored = @color(edit memory, tile, number)
    prove every voice in 0..lane_count {
      stages = @stages(saved, voice, 0)
      identical(@stages(memory, voice, 0), plain.reached(stages, inputs[voice], start + tile_size))
        and every k in 0..tile_size {
          identical(colored[voice][k], plain.filtered(stages, inputs[voice], start + k))
        }
    } by {
      tile_follows(@stages(saved, voice, 0), inputs[voice], tile[voice], number)
    }

    var total = copy colored[0]
    for voice in 1..lane_count {
      invariant every k in 0..tile_size {
        identical(total[k], plain.mixed(filters, given, voice - 1, start + k))
      }

      for k in 0..tile_size { total[k] += colored[voice][k] }
    }

    for k in 0..tile_size { out[start + k] = F32(total[k]) }
  }

  saved = memory
}

inline fn tile_at<n>(inputs: [[F32; n]], start: Size) -> Tile {
  require inputs.size == lane_count, start + tile_size <= n

  claim every voice in 0..lane_count {
    every k in 0..tile_size { identical(result[voice][k], F64(inputs[voice][start + k])) }
  }

  var tile = silent_tile
  for voice in 0..lane_count {
    for k in 0..tile_size { tile[voice][k] = F64(inputs[voice][start + k]) }
  }

  tile
}

// Filters the next tile, which has that number in a run of them.
pub inline fn Mixer.color(self, edit memory: Memory, tile: Tile, number: Size) -> Tile {
  claim every voice in 0..lane_count {
    @has_colored(old memory, memory, voice, number, tile[voice], result[voice])
  }

  if number % tiles_per_flush == 0 { @flush(edit memory) }
  var rows = transposed(tile)
  for phase in 0..tile_size {
    invariant every voice in 0..lane_count {
      stages = @stages(old memory, voice, 0)
      identical(@stages(memory, voice, phase), within_tile(stages, tile[voice], number, phase))
        and every k in 0..tile_size {
          x = tile[voice][k]
          identical(
            rows[k][voice],
            if k < phase {
              plain.output(within_tile(stages, tile[voice], number, k), x)
            } else {
              x
            },
          )
        }
    }

    rows[phase] = @step(edit memory, phase, rows[phase])
  }

  prove every voice in 0..lane_count {
    identical(@stages(memory, voice, tile_size), @stages(memory, voice, 0))
  }

  transposed(rows)
}

inline fn Mixer.flush(self, edit memory: Memory) {
  claim every voice in 0..lane_count {
    identical(@stages(memory, voice, 0), plain.flushed(@stages(old memory, voice, 0)))
  }

  memory.bands.flush()
  flush(edit memory.pole)
  flush(edit memory.cut_near)
  flush(edit memory.cut_far)
}

inline fn Mixer.step(self, edit memory: Memory, phase: Size, x: Row) -> Row {
  require phase < tile_size

  claim every voice in 0..lane_count {
    @has_stepped(old memory, memory, voice, phase, x[voice], result[voice])
  }

  banded = memory.bands.step(@bands, phase, x)
  spec between = memory
  muffled = @muffle(edit memory, x)
  prove every band in 0..band_count {
    @has_stepped(old memory, memory, 3 + band, phase, x[3 + band], banded[3 + band])
  } by {
    band_steps(self, old memory, memory, band, phase, x[3 + band], banded[3 + band])
  }

  prove every voice in 0..3 {
    identical(@stages(between, voice, 0), @stages(old memory, voice, phase))
  }

  prove every voice in 0..3 {
    identical(@stages(memory, voice, 1), @stages(memory, voice, phase + 1))
  }

  prove every voice in 0..3 {
    @has_stepped(old memory, memory, voice, phase, x[voice], muffled[voice])
  }

  var y = silent_row
  for k in 0..lane_count {
    y[k] = if k < lane_count - band_count { muffled[k] } else { banded[k] }
  }

  y
}

inline fn Mixer.muffle(self, edit memory: Memory, x: Row) -> Row {
  claim identical(memory.bands, old memory.bands)
  claim every voice in 0..3 {
    @has_stepped(old memory, memory, voice, 0, x[voice], result[voice])
  }

  var y = silent_row
  for k in 0..lane_count {
    y[k] = @pole_gain[k] * x[k] + memory.pole[k]
    memory.pole[k] = @pole_kept[k] * y[k]
  }

  prove every voice in 0..3 {
    identical(y[voice], plain.passed(@stages(old memory, voice, 0), 1, x[voice]))
  }

  prove every voice in 0..3 {
    identical(@stage(memory, voice, 1, 0), @stage(old memory, voice, 0, 0).after(x[voice]))
  }

  if not @has_cut { return y }
  passed = memory.cut_output
  input: Row = [y[0], y[1], y[2], passed[1], passed[2], passed[3], passed[4], y[7]]
  cut = @cut.step(edit memory.cut_near, edit memory.cut_far, input)
  memory.cut_output = cut
  prove every voice in 1..3 {
    every i in 1..4 { @cut.holds(voice + 2 * (i - 1), @chains[voice][i]) }
  }

  prove every voice in 1..3 {
    every i in 1..4 {
      identical(
        cut[voice + 2 * (i - 1)],
        plain.passed(@stages(old memory, voice, 0), i + 1, x[voice]),
      )
    }
  }

  prove every voice in 1..3 {
    every i in 1..4 {
      identical(
        @stage(memory, voice, 1, i),
        @stage(old memory, voice, 0, i)
          .after(plain.passed(@stages(old memory, voice, 0), i, x[voice])),
      )
    }
  }

  [y[0], cut[5], cut[6], y[3], y[4], y[5], y[6], y[7]]
}

pub inline fn transposed(tile: Tile) -> Tile {
  claim every i in 0..lane_count {
    every k in 0..lane_count { identical(result[i][k], tile[k][i]) }
  }

  var flipped = silent_tile
  for i in 0..lane_count {
    for k in 0..lane_count { flipped[i][k] = tile[k][i] }
  }

  flipped
}
