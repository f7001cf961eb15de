// A voice's filter, run the plain way: one biquad after another, and one sample at a time.
// mixer.stet proves that it gives the same bits for all eight voices at once.

import ./biquads { Biquad, Cell }
import ./mixer

// A biquad, what it remembers, and the samples that are on their way to it. Those delay the voice,
// which is why its input has to come early.
pub spec data Stage { biquad: Biquad, is_pole: Bool, cell: Cell, waiting: [F64] }

spec fn Stage.taken(self, x: F64) -> F64 { @waiting.first() else x }

pub spec fn Stage.output(self, x: F64) -> F64 { @cell.output(@biquad, @taken(x)) }

pub spec fn Stage.after(self, x: F64) -> Stage {
  cell = if @is_pole {
    Cell { near: -@biquad.a1 * @output(x), far: 0.0 }
  } else {
    @cell.after(@biquad, @taken(x))
  }

  Stage { ..self, cell, waiting: (@waiting + [x])[1..] }
}

// What the first `count` stages make of the next sample.
pub spec fn passed(stages: [Stage], count: Int, x: F64) -> F64 {
  require 0 <= count <= stages.size

  if count == 0 { x } else { stages[count - 1].output(passed(stages, count - 1, x)) }
}

pub spec fn output(stages: [Stage], x: F64) -> F64 { passed(stages, stages.size, x) }

pub spec fn after(stages: [Stage], x: F64) -> [Stage] {
  range_list(0, stages.size).map(i => stages[i].after(passed(stages, i, x)))
}

pub spec fn flushed(stages: [Stage]) -> [Stage] {
  stages.map(stage => Stage { ..stage, cell: stage.cell.flushed() })
}

// The stages once they've taken `count` samples.
pub spec fn reached(stages: [Stage], input: [F32], count: Int) -> [Stage] {
  require 0 <= count <= input.size
  decreases 2 * count

  if count == 0 { return stages }
  after(ready_for(stages, input, count - 1), F64(input[count - 1]))
}

// Every so often, they first drop what's negligible.
pub spec fn ready_for(stages: [Stage], input: [F32], i: Int) -> [Stage] {
  require 0 <= i <= input.size
  decreases 2 * i + 1

  now = reached(stages, input, i)
  if i % (mixer.tile_size * mixer.tiles_per_flush) == 0 { flushed(now) } else { now }
}

pub spec fn filtered(stages: [Stage], input: [F32], i: Int) -> F64 {
  require 0 <= i < input.size

  output(ready_for(stages, input, i), F64(input[i]))
}

pub spec fn have_inputs(filters: [[Stage]], inputs: [[F32]], count: Int) -> Bool {
  filters.size == inputs.size and every input in inputs { input.size >= count }
}

pub spec fn all_reached(filters: [[Stage]], inputs: [[F32]], count: Int) -> [[Stage]] {
  require 0 <= count, have_inputs(filters, inputs, count)

  range_list(0, filters.size).map(voice => reached(filters[voice], inputs[voice], count))
}

// The sum of voices 0 to `last` at sample i.
pub spec fn mixed(filters: [[Stage]], inputs: [[F32]], last: Int, i: Int) -> F64 {
  require 0 <= last < filters.size, 0 <= i, have_inputs(filters, inputs, i + 1)

  own = filtered(filters[last], inputs[last], i)
  if last == 0 { own } else { mixed(filters, inputs, last - 1, i) + own }
}

// A sound can be filtered a block at a time, if each starts where the stages are flushed.
proof fn block_follows(stages: [Stage], input: [F32], start: Int, block: [F32], count: Int) {
  require 0 <= start, start % (mixer.tile_size * mixer.tiles_per_flush) == 0
  require 0 <= count <= min(block.size, input.size - start)
  require every k in 0..count { identical(block[k], input[start + k]) }

  claim every k in 0..count + 1 {
    identical(reached(stages, input, start + k), reached(reached(stages, input, start), block, k))
  }
}

pub proof fn blocks_follow(
  filters: [[Stage]],
  inputs: [[F32]],
  start: Int,
  blocks: [[F32]],
  count: Int,
) {
  require 0 <= start, start % (mixer.tile_size * mixer.tiles_per_flush) == 0, 0 <= count
  require have_inputs(filters, inputs, start + count), have_inputs(filters, blocks, count)
  require every voice, block in blocks {
    every k in 0..count { identical(block[k], inputs[voice][start + k]) }
  }

  spec midway = all_reached(filters, inputs, start)
  claim identical(all_reached(filters, inputs, start + count), all_reached(midway, blocks, count))
  claim every last in 0..filters.size {
    every k in 0..count {
      identical(mixed(filters, inputs, last, start + k), mixed(midway, blocks, last, k))
    }
  }

  prove every voice, stages in filters {
    every k in 0..count + 1 {
      identical(reached(stages, inputs[voice], start + k), reached(midway[voice], blocks[voice], k))
    }
  } by {
    block_follows(stages, inputs[voice], start, blocks[voice], count)
  }
}
