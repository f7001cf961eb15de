// Eight recursive filters that run side by side, one in each lane of a vector. They're all causal:
// none gives any output before its input starts.

import math { pi }
import ./wav { Rate }

pub const lane_count = 8

// One sample for each lane.
pub type Row = [F64; lane_count]

pub const silent_row: Row = [0.0; lane_count]

// y[n] = b0 x[n] + b1 x[n-1] + b2 x[n-2] - a1 y[n-1] - a2 y[n-2]. The defaults change nothing.
pub data Biquad { b0: F64 = 1.0, b1: F64 = 0.0, b2: F64 = 0.0, a1: F64 = 0.0, a2: F64 = 0.0 }

// Whether it has the numerator of a Butterworth low-pass or high-pass.
pub spec fn Biquad.is_butterworth(self) -> Bool {
  identical(@b2, @b0) and (identical(@b1, 2.0 * @b0) or identical(@b1, -2.0 * @b0))
}

pub spec fn all_butterworth(chain: [Biquad]) -> Bool {
  every biquad in chain { biquad.is_butterworth() }
}

// What a biquad remembers.
pub spec data Cell { near: F64, far: F64 }

pub spec fn Cell.output(self, biquad: Biquad, x: F64) -> F64 { biquad.b0 * x + @near }

// For a Butterworth biquad, b1 / b0 is 2 or -2, and b2 is b0.
pub spec fn Cell.after(self, biquad: Biquad, x: F64) -> Cell {
  y = @output(biquad, x)
  Cell {
    near: (biquad.b1 / biquad.b0).mul_add(biquad.b0 * x, @far) - biquad.a1 * y,
    far: biquad.b0 * x - biquad.a2 * y,
  }
}

pub spec fn Cell.flushed(self) -> Cell { Cell { near: flushed(@near), far: flushed(@far) } }

pub type Pass = low | high

// Returns a Butterworth filter of twice as many poles as sections, which is 3 dB down at `hertz`.
pub fn butterworth(pass: Pass, hertz: Int, rate: Rate, sections: Size) -> List<Biquad> {
  require 0 < hertz < rate / 2

  claim all_butterworth(result)

  k = (pi * F64(hertz) / F64(rate)).tan()
  List.filled_by(sections, i => {
    damping = 2.0 * (pi * F64(2 * i + 1) / F64(4 * sections)).cos()
    a0 = 1.0 + damping * k + k * k
    (b0, slope) = match pass {
      :low => (k * k / a0, 2.0)
      :high => (1.0 / a0, -2.0)
    }

    Biquad {
      b0,
      b1: slope * b0,
      b2: b0,
      a1: 2.0 * (k * k - 1.0) / a0,
      a2: (1.0 - damping * k + k * k) / a0,
    }
  })
}

// Returns a filter that turns a click into a fading pulse with the same area.
pub fn one_pole(hertz: Int, rate: Rate) -> Biquad {
  kept = (-2.0 * pi * F64(hertz) / F64(rate)).exp()
  Biquad { b0: 1.0 - kept, a1: -kept }
}

// A biquad for each lane, and what each remembers, in transposed direct form II.
type Stage {
  b0: Row = [1.0; lane_count],
  b1: Row = silent_row,
  b2: Row = silent_row,
  a1: Row = silent_row,
  a2: Row = silent_row,
  near: Row = silent_row,
  far: Row = silent_row,
}

pub type Bank { stages: List<Stage> }

// Each lane gets a chain of biquads. Lanes that get none pass their input on.
pub fn Bank.new(chains: [List<Biquad>]) -> Bank {
  require chains.size <= lane_count

  var stages = List<Stage>()
  for lane, chain in chains {
    for i, biquad in chain {
      if i == stages.size { stages.push(Stage {}) }
      edit stage = stages[i]
      stage.b0[lane] = biquad.b0
      stage.b1[lane] = biquad.b1
      stage.b2[lane] = biquad.b2
      stage.a1[lane] = biquad.a1
      stage.a2[lane] = biquad.a2
    }
  }

  Bank { stages }
}

// This many rows stay in the fastest cache while each stage passes over them.
const rows_at_once = 128

// Filters the rows in place, carrying on from the last call.
pub fn Bank.run(edit self, edit rows: [Row]) {
  for start in 0..rows.size by rows_at_once {
    end = min(start + rows_at_once, rows.size)
    for edit stage in @stages { run_stage(edit stage, edit rows[start..end]) }
  }
}

// Returns the rows filtered from the last to the first, which correlates each lane with its
// filter's answer to a click.
pub fn Bank.run_backward(take self, take rows: List<Row>) -> List<Row> {
  rows.reverse()
  @run(edit rows)
  rows.reverse()
  rows
}

// This is far below the smallest 32-bit sample. Left alone, a fading state would reach the
// subnormal floats, on which the processor is many times slower.
const negligible = 1e-100

pub spec fn flushed(state: F64) -> F64 {
  if state.abs() < negligible { 0.0 } else { state }
}

pub inline fn flush(edit state: Row) {
  claim every k in 0..lane_count { identical(state[k], flushed((old state)[k])) }

  for k in 0..lane_count {
    state[k] = if state[k].abs() < negligible { 0.0 } else { state[k] }
  }
}

simd fn run_stage(edit stage: Stage, edit rows: [Row]) {
  var near = copy stage.near, far = copy stage.far
  for edit row in rows {
    x = row
    var y = silent_row
    for k in 0..lane_count {
      y[k] = stage.b0[k] * x[k] + near[k]
      near[k] = (stage.b1[k] * x[k] + far[k]) - stage.a1[k] * y[k]
      far[k] = stage.b2[k] * x[k] - stage.a2[k] * y[k]
    }

    row = y
  }

  flush(edit near)
  flush(edit far)
  stage.near = near
  stage.far = far
}

test "each lane follows its own difference equations, however the rows are split" (
  numbers: List<i8>,
  split: u8,
) {
  chains = [butterworth(:low, 160, 8000, 3), [], [one_pole(1000, 8000)]]
  input = numbers.map(number => F64(number)) + List.filled(300, 0.0)
  var rows = input.map(x => [x; lane_count]), bank = Bank.new(chains)
  bank.run(edit rows[..Int(split)])
  bank.run(edit rows[Int(split)..])
  for lane, chain in chains {
    var signal = [0.0, 0.0] + input
    for f in chain {
      x = copy signal
      for n in 2..x.size {
        signal[n] = f.b0 * x[n]
          + f.b1 * x[n - 1]
          + f.b2 * x[n - 2]
          - f.a1 * signal[n - 1]
          - f.a2 * signal[n - 2]
      }
    }

    for n, row in rows { expect (row[lane] - signal[n + 2]).abs() < 1e-9 }
  }
}
