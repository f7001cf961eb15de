// Where a mixer keeps each voice's plain filter, and why the two keep in step.

part of mixer

// The sharp voice is a pole that keeps nothing.
spec fn Mixer.chain(self, voice: Voice) -> [Biquad] {
  if voice == voices.sharp { [Biquad { a1: -0.0 }] } else { @chains[voice] }
}

pub spec fn Mixer.filters(self, memory: Memory) -> [[Stage]] {
  range_list(0, lane_count).map(voice => @stages(memory, voice, 0))
}

pub spec fn rows_of<n>(inputs: [[F32; n]]) -> [[F32]] { inputs.map(input => input[..]) }

// A voice's plain filter as it stands in that memory, `phase` samples into a tile.
spec fn Mixer.stages(self, memory: Memory, voice: Voice, phase: Int) -> [Stage] {
  range_list(0, @chain(voice).size).map(i => @stage(memory, voice, phase, i))
}

spec fn Mixer.stage(self, memory: Memory, voice: Voice, phase: Int, i: Int) -> Stage {
  require 0 <= i < @chain(voice).size

  biquad = @chain(voice)[i]
  if voice < 3 {
    if i == 0 {
      return Stage {
        biquad,
        is_pole: true,
        cell: Cell { near: memory.pole[voice], far: 0.0 },
        waiting: [],
      }
    }

    lane = voice + 2 * (i - 1)
    cell = Cell { near: memory.cut_near[lane], far: memory.cut_far[lane] }
    return Stage {
      biquad,
      is_pole: false,
      cell,
      waiting: if i > 1 { [memory.cut_output[lane - 2]] } else { [] },
    }
  }

  high_lane = voice - 4
  is_high_pass = i < @chain(voice).size - sections
  cell = memory.bands.cell(i % sections, if is_high_pass { high_lane } else { voice })
  waiting = range_list(0, if i == sections { tile_size } else { 0 })
    .map(k => memory.bands.recent[(phase + k).floor_mod(tile_size)][high_lane])
  Stage { biquad, is_pole: false, cell, waiting }
}

// Since it was `was`, the memory has passed x through that voice's filter, and given y.
spec fn Mixer.has_stepped(
  self,
  was: Memory,
  memory: Memory,
  voice: Voice,
  phase: Int,
  x: F64,
  y: F64,
) -> Bool {
  opaque
  identical(y, plain.output(@stages(was, voice, phase), x))
    and identical(@stages(memory, voice, phase + 1), plain.after(@stages(was, voice, phase), x))
}

proof fn band_steps(
  mixer: Mixer,
  was: Memory,
  memory: Memory,
  band: bands.Band,
  phase: Int,
  x: F64,
  y: F64,
) {
  require 0 <= phase < tile_size
  require memory.bands.has_stepped(was.bands, band, mixer.chains[3 + band], phase, x, y)

  claim mixer.has_stepped(was, memory, 3 + band, phase, x, y)

  voice = 3 + band
  stages = mixer.stages(was, voice, phase)
  chain = mixer.chains[voice]
  if crossover.is_middle(band) {
    prove stages.size == 6
    prove every i in 0..4 {
      identical(plain.passed(stages, i, x), was.bands.passed(band - 1, chain, x, i))
    }

    prove every i in 1..4 {
      identical(
        plain.passed(stages, 3 + i, x),
        was.bands.passed(voice, chain[3..], was.bands.recent[phase][band - 1], i),
      )
    }

    prove identical(
      mixer.stage(memory, voice, phase + 1, 3).waiting,
      stages[3].after(plain.passed(stages, 3, x)).waiting,
    )
    prove every i in 0..6 {
      identical(
        mixer.stage(memory, voice, phase + 1, i),
        stages[i].after(plain.passed(stages, i, x)),
      )
    }
  } else {
    prove every i in 0..4 {
      identical(plain.passed(stages, i, x), was.bands.passed(voice, chain, x, i))
    }
  }
}

// The stages once they've taken `count` samples of the tile with that number.
spec fn within_tile(stages: [Stage], row: Row, number: Int, count: Int) -> [Stage] {
  require 0 <= count <= tile_size

  if count > 0 {
    return plain.after(within_tile(stages, row, number, count - 1), row[count - 1])
  }

  if number % tiles_per_flush == 0 { plain.flushed(stages) } else { stages }
}

// Since it was `was`, the memory has passed that row of a tile through the voice's filter.
spec fn Mixer.has_colored(
  self,
  was: Memory,
  memory: Memory,
  voice: Voice,
  number: Int,
  row: Row,
  colored: Row,
) -> Bool {
  stages = @stages(was, voice, 0)
  identical(@stages(memory, voice, 0), within_tile(stages, row, number, tile_size))
    and every k in 0..tile_size {
      identical(colored[k], plain.output(within_tile(stages, row, number, k), row[k]))
    }
}

proof fn tile_follows(stages: [Stage], input: [F32], row: Row, number: Int) {
  require 0 <= number, (number + 1) * tile_size <= input.size
  require every k in 0..tile_size { identical(row[k], F64(input[number * tile_size + k])) }

  spec start = number * tile_size
  spec before = plain.reached(stages, input, start)
  claim every k in 0..tile_size {
    identical(plain.ready_for(stages, input, start + k), within_tile(before, row, number, k))
  }

  claim identical(
    plain.reached(stages, input, start + tile_size),
    within_tile(before, row, number, tile_size),
  )
}
