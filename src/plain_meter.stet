// A band's energy, worked out the plain way: one biquad after another, and one sample at a time.
// bands.stet proves that its folded meter gives the same bits.

import ./bands { Band, PerBand, meter_sections }
import ./biquads { Biquad, Cell }
import ./crossover { lead }
import ./wav { Rate }

// What's measured: the first sound less the second, with silence all around.
pub spec data Signal { samples: [F32], less: [F32], frame_size: Int, offset: Int, end: Int }

// It ends with the frame in which the filters have rung out.
pub spec fn signal_of(samples: [F32], less: [F32], rate: Rate, silent: Int) -> Signal {
  frame_size = bands.frame_size(rate)
  end = (max(samples.size, less.size) + bands.ring_size(rate)).ceil_div(frame_size) * frame_size
  Signal { samples, less, frame_size, offset: (-silent).floor_mod(frame_size), end }
}

// Only the silence at its start is left out.
pub spec fn whole_sound(samples: [F32], rate: Rate) -> Signal {
  silent = samples.find_where(sample => sample != 0.0) else samples.size
  signal_of(samples[silent..], [], rate, silent)
}

pub spec fn Signal.at(self, time: Int) -> F32 {
  sample = @samples.get(time) else 0.0
  if @less.get(time) is some(other) { sample - other } else { sample }
}

// The part starts with `count` samples from that time on.
pub spec fn Signal.has_part(self, part: [F32], time: Int, count: Int) -> Bool {
  count <= part.size and every i in 0..count { identical(part[i], @at(time + i)) }
}

// How far into its frame a sample is. There's a short frame before the sound.
pub spec fn Signal.place(self, time: Int) -> Int {
  if time < 0 { time + lead } else { time % max(@frame_size, 1) }
}

// A middle band's high-pass starts, and drops what's negligible, this much later in the sound.
pub spec fn delay(chain: [Biquad], stage: Int) -> Int {
  if stage < chain.size - meter_sections { lead } else { 0 }
}

// What comes out of the first `count` biquads at that time.
pub spec fn output(chain: [Biquad], count: Int, signal: Signal, time: Int) -> F64 {
  require 0 <= count <= chain.size
  decreases (3 * count, 0)

  if count == 0 { return F64(signal.at(time)) }
  stage = count - 1
  if time < delay(chain, stage) - lead { return 0.0 }
  cell(chain, stage, signal, time).output(chain[stage], output(chain, stage, signal, time))
}

// What a biquad remembers when it's given the sample for that time.
pub spec fn cell(chain: [Biquad], stage: Int, signal: Signal, time: Int) -> Cell {
  require 0 <= stage < chain.size
  decreases (3 * stage + 1, max(time + lead, 0))

  if time <= delay(chain, stage) - lead { return Cell { near: 0.0, far: 0.0 } }
  x = output(chain, stage, signal, time - 1)
  next = cell(chain, stage, signal, time - 1).after(chain[stage], x)
  if signal.place(time - delay(chain, stage)) == 0 { next.flushed() } else { next }
}

// The squares so far are added up in runs of a frame's length, which start `offset` into a frame.
pub spec data Sums { whole: F64, latest: F64 }

pub spec fn sums(chain: [Biquad], signal: Signal, time: Int) -> Sums {
  decreases max(time + lead, 0)

  if time <= -lead { return Sums { whole: 0.0, latest: 0.0 } }
  earlier = sums(chain, signal, time - 1)
  y = output(chain, chain.size, signal, time - 1)
  if signal.place(time - 1) == signal.offset {
    Sums { whole: earlier.whole + earlier.latest, latest: 0.0 + y * y }
  } else {
    Sums { whole: earlier.whole, latest: earlier.latest + y * y }
  }
}

pub spec fn energy(chain: [Biquad], signal: Signal) -> F64 {
  all = sums(chain, signal, signal.end)
  0.0 + all.whole + all.latest
}

// The energy of `count` samples from `start` on.
pub spec fn energy_in(chain: [Biquad], signal: Signal, start: Int, count: Int) -> F64 {
  if count <= 0 { return 0.0 }
  y = output(chain, chain.size, signal, start + count - 1)
  energy_in(chain, signal, start, count - 1) + y * y
}

pub spec fn total(frames: [PerBand], band: Band) -> F64 {
  last = frames.last() else return 0.0
  total(frames[..frames.size - 1], band) + last[band]
}
