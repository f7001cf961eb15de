// Adds up a voice's delayed copies of a sound, in vectors, and rounds just as a plain loop would.

import ./taps { Tap }
import ./voices { Voice }

// The samples that are worked out together, and those of them that are summed in registers.
pub const block_size = 2048
pub const strip_size = 128

const vector_size = 16
const strip_vectors = strip_size / vector_size

pub type Block = [F32; block_size]
type Strip = [[F32; vector_size]; strip_vectors]

const silent_strip: Strip = [[0.0; vector_size]; strip_vectors]

// An arrival, with the lead that the mixer asks for its voice taken off its delay.
pub data Single { delay: Int, gain: F32 }

// Taps that share a gain, in order of delay.
pub data Run { voice: Voice, lead: Size, gain: F32, taps: List<Tap> }
  where every i in 1..taps.size { taps[i - 1].delay <= taps[i].delay }

// The plain sums for sample i of a block, one tap after another. A tap is left out if its strip
// isn't wholly inside the excerpt, since that strip is wholly silent.
pub spec fn arrivals_sum(arrivals: [Single], sound: [F32], at: Int, i: Int) -> F32 {
  claim if i >= 0 and every one in arrivals { at - one.delay >= sound.size } {
    identical(result, 0.0)
  }

  last = arrivals.last() else return 0.0
  earlier = arrivals_sum(arrivals[..arrivals.size - 1], sound, at, i)
  sample = delayed(sound, at - last.delay, i) else return earlier
  earlier + last.gain * sample
}

pub spec fn signed_sum(taps: [Tap], sound: [F32], at: Int, i: Int) -> F32 {
  claim if every tap in taps { not (0 <= at - tap.delay + i < sound.size) } {
    identical(result, 0.0)
  }

  last = taps.last() else return 0.0
  earlier = signed_sum(taps[..taps.size - 1], sound, at, i)
  sample = delayed(sound, at - last.delay, i) else return earlier
  if last.is_negative { earlier - sample } else { earlier + sample }
}

pub spec fn is_out_of_reach(taps: [Tap], sound: [F32], at: Int) -> Bool {
  taps.size == 0 or at + block_size <= taps[0].delay or at - taps[taps.size - 1].delay >= sound.size
}

spec fn delayed(sound: [F32], from: Int, i: Int) -> F32? {
  if 0 <= from + i / strip_size * strip_size <= sound.size - strip_size {
    sound.get(from + i)
  } else {
    none
  }
}

pub simd fn sum_arrivals(arrivals: [Single], sound: [F32], at: Int, edit sum: Block) {
  claim every i in 0..block_size { identical(sum[i], arrivals_sum(arrivals, sound, at, i)) }

  if arrivals.all(arrival => at - arrival.delay >= sound.size) { return sum.fill(0.0) }
  for number in 0..block_size / strip_size {
    start = number * strip_size
    store(arrivals_strip(arrivals, sound, at, start), start, edit sum)
  }
}

inline fn arrivals_strip(arrivals: [Single], sound: [F32], at: Int, start: Size) -> Strip {
  proved require start % strip_size == 0

  claim every i in 0..strip_size {
    identical(item(result, i), arrivals_sum(arrivals, sound, at, start + i))
  }

  var strip = silent_strip
  for arrival in arrivals {
    from = at + start - arrival.delay
    if from < 0 or from > sound.size - strip_size { continue }
    combine(
      edit strip,
      sound[from..from + strip_size],
      (sum, sample) => sum + arrival.gain * sample,
    )
  }

  strip
}

// Most of a long sound's time goes here, where the processor waits for its unaligned loads.
pub simd fn add_run(run: Run, sound: [F32], at: Int, edit sum: Block) {
  // A run is only passed over if it has nothing to add.
  claim every i in 0..block_size {
    total = signed_sum(run.taps, sound, at, i)
    if is_out_of_reach(run.taps, sound, at) {
      identical(total, 0.0) and identical(sum[i], (old sum)[i])
    } else {
      identical(sum[i], (old sum)[i] + run.gain * total)
    }
  }

  [first, ..] = run.taps else return
  last = run.taps[run.taps.size - 1]

  // The taps are in order, so if the first and the last both miss the sound, they all do.
  prove every tap in run.taps { first.delay <= tap.delay <= last.delay }
  if at + block_size <= first.delay or at - last.delay >= sound.size { return }
  for number in 0..block_size / strip_size {
    invariant every i in number * strip_size..block_size { identical(sum[i], (old sum)[i]) }

    start = number * strip_size
    add_scaled(signed_strip(run.taps, sound, at, start), run.gain, start, edit sum)
  }
}

inline fn signed_strip(taps: [Tap], sound: [F32], at: Int, start: Size) -> Strip {
  proved require start % strip_size == 0

  claim every i in 0..strip_size {
    identical(item(result, i), signed_sum(taps, sound, at, start + i))
  }

  var strip = silent_strip
  for tap in taps {
    from = at + start - tap.delay
    if from < 0 or from > sound.size - strip_size { continue }
    source = sound[from..from + strip_size]
    if tap.is_negative {
      combine(edit strip, source, (sum, sample) => sum - sample)
    } else {
      combine(edit strip, source, (sum, sample) => sum + sample)
    }
  }

  strip
}

spec fn item(strip: Strip, i: Int) -> F32 {
  require 0 <= i < strip_size

  strip[i / vector_size][i % vector_size]
}

inline fn combine(edit strip: Strip, source: [F32], with_sample: fn(F32, F32) -> F32) {
  require source.size == strip_size

  claim every i in 0..strip_size {
    identical(item(strip, i), with_sample(item(old strip, i), source[i]))
  }

  for v in 0..strip_vectors {
    for k in 0..vector_size {
      invariant every w in 0..strip_vectors {
        every j in 0..vector_size {
          identical(
            strip[w][j],
            if w < v or (w == v and j < k) {
              with_sample((old strip)[w][j], source[vector_size * w + j])
            } else {
              (old strip)[w][j]
            },
          )
        }
      }

      strip[v][k] = with_sample(strip[v][k], source[vector_size * v + k])
    }
  }
}

inline fn store(strip: Strip, start: Size, edit sum: Block) {
  require start + strip_size <= block_size

  claim every i in 0..block_size {
    identical(
      sum[i],
      if start <= i < start + strip_size { item(strip, i - start) } else { (old sum)[i] },
    )
  }

  for v in 0..strip_vectors {
    for k in 0..vector_size { sum[start + vector_size * v + k] = strip[v][k] }
  }
}

inline fn add_scaled(strip: Strip, gain: F32, start: Size, edit sum: Block) {
  require start + strip_size <= block_size

  claim every i in 0..block_size {
    identical(
      sum[i],
      if start <= i < start + strip_size {
        (old sum)[i] + gain * item(strip, i - start)
      } else {
        (old sum)[i]
      },
    )
  }

  for v in 0..strip_vectors {
    for k in 0..vector_size { sum[start + vector_size * v + k] += gain * strip[v][k] }
  }
}
