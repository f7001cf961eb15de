// A voice's filter, run the plain way: one biquad after another, and one sample at a time.
// mixer.stet proves that it gives the same bits for all eight voices at once.

import ./biquads { Biquad, Cell }
import ./mixer

// A biquad, what it remembers, and the samples that are on their way to it. Those delay the voice,
// which is why its input has to come early.
pub spec data Stage { biquad: Biquad, is_pole: Bool, cell: Cell, waiting: [F64] }

spec fn Stage.taken(self, x: F64) -> F64 { @waiting.first() else x }

pub spec fn Stage.output(self, x: F64) -> F64 { @cell.output(@biquad, @taken(x)) }

pub spec fn Stage.after(self, x: F64) -> Stage {
  cell = if @is_pole {
    Cell { near: -@biquad.a1 * @output(x), far: 0.0 }
  } else {
    @cell.after(@biquad, @taken(x))
  }

  Stage { ..self, cell, waiting: (@waiting + [x])[1..] }
}

// What the first `count` stages make of the next sample.
pub spec fn passed(stages: [Stage], count: Int, x: F64) -> F64 {
  require 0 <= count <= stages.size

  if count == 0 { x } else { stages[count - 1].output(passed(stages, count - 1, x)) }
}

pub spec fn output(stages: [Stage], x: F64) -> F64 { passed(stages, stages.size, x) }

pub spec fn after(stages: [Stage], x: F64) -> [Stage] {
  range_list(0, stages.size).map(i => stages[i].after(passed(stages, i, x)))
}

pub spec fn flushed(stages: [Stage]) -> [Stage] {
  stages.map(stage => Stage { ..stage, cell: stage.cell.flushed() })
}

// The stages once they've taken `count` samples.
pub spec fn reached(stages: [Stage], input: [F32], count: Int) -> [Stage] {
  require 0 <= count <= input.size
  decreases 2 * count

  if count == 0 { return stages }
  after(ready_for(stages, input, count - 1), F64(input[count - 1]))
}

// Every so often, they first drop what's negligible.
pub spec fn ready_for(stages: [Stage], input: [F32], i: Int) -> [Stage] {
  require 0 <= i <= input.size
  decreases 2 * i + 1

  now = reached(stages, input, i)
  if i % (mixer.tile_size * mixer.tiles_per_flush) == 0 { flushed(now) } else { now }
}

pub spec fn filtered(stages: [Stage], input: [F32], i: Int) -> F64 {
  require 0 <= i < input.size

  output(ready_for(stages, input, i), F64(input[i]))
}
