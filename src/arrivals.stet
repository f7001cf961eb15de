// Finds the first arrival, and the strongest of the early ones after it.
//
// The search is a matching pursuit. Among the taps of every voice at every early sample, it again
// and again takes the one that best overlaps what's still unexplained. A sketch rules out nearly
// all of them, so only a few overlaps have to be brought up to date.

import math { pi }
import ./bands { PerBand, no_energy }
import ./biquads { Row, lane_count, silent_row }
import ./correlation
import ./overlaps { Overlaps, weigh }
import ./peaks
import ./sketch { Sketch }
import ./taps { Arrival, Delay, Gain }
import ./voices { Voice }

// Returns the first sample that's no more than `range_db` below the peak, or none for silence.
pub fn find_first(response: [F32], range_db: F64) -> Size? {
  claim if result is some(at) { is_first_arrival(response, range_db, at) }
  claim if result is none {
    every peak: F32 {
      if peaks.is_peak_of(response, peak) {
        every sample in response { not is_in_range(sample, peak, range_db) }
      }
    }
  }

  threshold = F64(peaks.peak_of(response)) * F64(10).pow(-range_db / 20.0)
  response.find_where(sample => sample != 0.0 and F64(sample).abs() >= threshold)
}

// That sample is within range of the response's peak, and no earlier one is.
pub spec fn is_first_arrival(response: [F32], range_db: F64, at: Int) -> Bool {
  0 <= at < response.size and any peak: F32 {
    peaks.is_peak_of(response, peak)
      and is_in_range(response[at], peak, range_db)
      and every i in 0..at { not is_in_range(response[i], peak, range_db) }
  }
}

spec fn is_in_range(sample: F32, peak: F32, range_db: F64) -> Bool {
  sample != 0.0 and F64(sample).abs() >= F64(peak) * F64(10).pow(-range_db / 20.0)
}

// These are shares of the response's weighted energy. A new tap has to explain the first, and a
// change of gain, which costs no tap, the second.
const least_for_new_tap = 1e-5
const least_for_new_gain = 1e-9

// This bounds the time spent on settling the gains of taps that overlap closely.
const steps_per_tap = 12

type Pick { delay: Delay, voice: Voice, gain: F64 = 0.0 }

// The overlap of what's still unexplained with each tap, once it's been brought up to date.
type Ledger {
  table: read Overlaps,
  weights: PerBand,
  inverse_norms: Row,  // One over each voice's overlap with itself.
  subtracted: List<Pick> = [],

  // By voice and delay, an overlap, and how many of `subtracted` it allows for.
  unexplained: List<List<F64>>,
  applied: List<List<u16>>,
  initial: ProofOnly<List<List<F64>>>,  // The overlaps before anything was subtracted.
}
  claim every voice in 0..lane_count {
    every delay: Delay {
      if @unexplained.get(voice)?.get(delay) is some(overlap)
          and @applied.get(voice)?.get(delay) is some(count) {
        count <= @subtracted.size and identical(overlap, @plain_overlap(delay, voice, count))
      }
    }
  }

// The overlap that a plain search has, once it has taken the first `count` changes from them all.
spec fn Ledger.plain_overlap(self, delay: Delay, voice: Voice, count: Int) -> F64 {
  less(
    @initial.get(voice)?.get(delay) else 0.0,
    @subtracted.first_items(count),
    delay,
    voice,
    @table,
    @weights,
  )
}

spec fn less(
  overlap: F64,
  changes: [Pick],
  delay: Delay,
  voice: Voice,
  table: Overlaps,
  weights: PerBand,
) -> F64 {
  last = changes.last() else return overlap
  less(overlap, changes[..changes.size - 1], delay, voice, table, weights)
    - last.gain * weigh(table.between(last.voice, voice, delay - last.delay), weights)
}

// The taps that have been picked, whose overlaps are always up to date.
type Picked {
  picks: List<Pick> = [],
  unexplained: List<F64> = [],
  inverse_norms: List<F64> = [],
  explained: List<F64> = [],  // The energy that the best change to each one's gain would explain.
  effects: List<List<F64>> = [],  // What each takes from each one's overlap, for a gain of 1.
}

// Returns at most `limit` arrivals, in order, from the first `span` samples. `response` starts at
// its first arrival, which is kept at its own height, and is the only tap on that sample. Returns
// none if no gain can hold that.
pub fn choose(
  response: [F32],
  energies: PerBand,
  span: Size,
  limit: Size,
  table: Overlaps,
) -> List<Arrival>? {
  require 1 <= span <= response.size, 1 <= limit < (1 << 16) / steps_per_tap

  claim if result is some(chosen) { 1 <= chosen.size <= limit }

  var ledger = Ledger.new(response, span, band_weights(energies, table), table)
  first = try ledger.best_first(F64(response[0]))
  var later = pursue(edit ledger, first, limit - 1).filter_map(pick => {
    Arrival { delay: pick.delay, voice: pick.voice, gain: try Gain.nearest(pick.gain) }
  })

  later.sort_by(arrival => arrival.delay)
  [first] + later
}

// Errors count relative to their band's energy, or the loudest band would be fitted at the cost of
// the others. A wide band counts for a little more, since it tells best where an arrival is.
fn band_weights(energies: PerBand, table: Overlaps) -> PerBand {
  var weights = no_energy
  for band, width in table.between(voices.sharp, voices.sharp, 0) {
    weights[band] = width.sqrt().sqrt() / energies[band]
  }

  whole = weigh(energies, weights)
  for edit weight in weights { weight /= whole }
  weights
}

fn Ledger.new(response: [F32], span: Size, weights: PerBand, table: Overlaps) -> Ledger {
  var inverse_norms = silent_row
  for voice in 0..lane_count {
    inverse_norms[voice] = 1.0 / weigh(table.between(voice, voice, 0), weights)
  }

  // What comes after the span is faded out over 10 ms. If it were left, taps would be misplaced to
  // imitate it, and if it were cut off, they'd imitate the cut.
  fade = table.rate / 100
  var signal = response.first_items(span + fade).map(sample => F64(sample))
  signal.grow_to(span + fade + table.reach, 0.0)
  for i in 0..fade {
    signal[span + i] *= 0.5 + 0.5 * (pi * F64(i) / F64(fade)).cos()
  }

  unexplained = correlation.with_voices(signal, span + fade, weights, table.rate, table.ceiling)
  applied = List.filled_by(lane_count, _ => List.filled(span + fade, u16(0)))
  Ledger { table, weights, inverse_norms, initial: proof_only(unexplained), unexplained, applied }
}

// Each voice can start at the given height with just one gain. This takes the one that fits best.
fn Ledger.best_first(self, height: F64) -> Arrival? {
  if Gain.nearest(height) is none { return none }
  candidates = List.filled_by(lane_count, voice => voice).filter_map(voice => {
    Arrival { delay: 0, voice, gain: try Gain.nearest(height / @table.first_samples[voice]) }
  })

  candidates.max_by(arrival => {
    gain = F64(arrival.gain.value())
    2.0 * gain * @unexplained[arrival.voice][0] - gain * gain / @inverse_norms[arrival.voice]
  })
}

// What a tap with a gain of 1 takes from the overlap at this delay and voice.
inline fn Ledger.effect(self, tap: Pick, delay: Delay, voice: Voice) -> F64 {
  weigh(@table.between(tap.voice, voice, delay - tap.delay), @weights)
}

simd fn Ledger.overlap(edit self, delay: Delay, voice: Voice) -> F64 {
  // Putting the changes off doesn't change a bit of it.
  claim identical(result, @plain_overlap(delay, voice, @subtracted.size))

  var overlap = @unexplained[voice][delay]
  newer = @subtracted[Int(@applied[voice][delay])..]
  for tap in newer { _ = @table.fetch(tap.voice, voice, delay - tap.delay) }
  for done, tap in newer {
    invariant identical(overlap, @plain_overlap(delay, voice, @applied[voice][delay] + done))

    overlap -= tap.gain * @effect(tap, delay, voice)
  }

  @unexplained[voice][delay] = overlap
  @applied[voice][delay] = u16(@subtracted.size)
  overlap
}

// Returns the tap after the first sample that would explain the most, and how much. Of equals, it's
// the earliest in the lowest voice.
fn Ledger.strongest(edit self, rough: Sketch) -> (Pick, F64) {
  var peaks = silent_row, delays = [0; lane_count]
  rough.each_contender((delay, voice) => {
    overlap = @overlap(delay, voice)
    if overlap * overlap > peaks[voice] {
      peaks[voice] = overlap * overlap
      delays[voice] = delay
    }
  })

  var best: Voice = 0
  for voice in 1..lane_count {
    if peaks[voice] * @inverse_norms[voice] > peaks[best] * @inverse_norms[best] { best = voice }
  }

  (Pick { delay: delays[best], voice: best }, peaks[best] * @inverse_norms[best])
}

fn pursue(edit ledger: Ledger, first: Arrival, limit: Size) -> List<Pick> {
  claim result.size <= limit

  var rough = Sketch.new(ledger.unexplained, ledger.inverse_norms, ledger.weights, ledger.table)
  var picked = Picked {}
  var change = Pick { delay: 0, voice: first.voice, gain: F64(first.gain.value()) }
  for _ in 0..steps_per_tap * limit {
    invariant picked.picks.size <= limit

    (worst, by_mending) = first_greatest(picked.explained)
    var next = if by_mending > least_for_new_gain { some(worst) } else { none }

    // Once there's no room for another tap, only the picked ones' overlaps matter.
    if picked.picks.size < limit {
      ledger.subtracted.push(change)
      rough.subtract(change.delay, change.voice, change.gain, ledger.table)

      if is_worth_a_tap(rough.most_explained(), by_mending) {
        (tap, by_adding) = ledger.strongest(rough)
        if is_worth_a_tap(by_adding, by_mending) {
          next = picked.picks.size
          picked.add(tap, edit ledger)
        }
      }
    }

    change = picked.mend(next else break)
  }

  // Later taps can leave an earlier one with nothing to do.
  picked.picks.filter(
    pick => pick.gain * pick.gain > least_for_new_tap / 10.0 * ledger.inverse_norms[pick.voice]
  )
}

// Mending an old tap's gain is preferred, since a new tap would often only make up for it.
fn is_worth_a_tap(by_adding: F64, by_mending: F64) -> Bool {
  by_adding > least_for_new_tap and by_mending <= by_adding / 8.0
}

fn Picked.add(edit self, tap: Pick, edit ledger: Ledger) {
  claim @picks.size == old @picks.size + 1

  for i, pick in @picks { @effects[i].push(ledger.effect(pick, tap.delay, tap.voice)) }
  @picks.push(tap)
  @effects.push(@picks.map(pick => ledger.effect(tap, pick.delay, pick.voice)))
  @unexplained.push(ledger.overlap(tap.delay, tap.voice))
  @inverse_norms.push(ledger.inverse_norms[tap.voice])
  @explained.push(0.0)
}

// Gives a tap the gain that explains the most, and returns the tap with the change in its gain.
fn Picked.mend(edit self, at: Size) -> Pick {
  change = @unexplained[at] * @inverse_norms[at]
  @picks[at].gain += change
  subtract(edit @unexplained, edit @explained, @effects[at], @inverse_norms, change)
  Pick { ..@picks[at], gain: change }
}

simd fn subtract(
  edit unexplained: [F64],
  edit explained: [F64],
  effect: [F64],
  inverse_norms: [F64],
  gain: F64,
) {
  require unexplained.size == effect.size, explained.size == effect.size
  require inverse_norms.size == effect.size

  for i in 0..effect.size {
    unexplained[i] -= gain * effect[i]
    explained[i] = unexplained[i] * unexplained[i] * inverse_norms[i]
  }
}

// Returns where the greatest energy first is, and that energy, which is 0 if there are none.
simd fn first_greatest(energies: [F64]) -> (Size, F64) {
  claim every energy in energies { not (energy > result.1) }
  claim result.1 == 0.0
    or (energies.get(result.0) == result.1 and every i in 0..result.0 { energies[i] != result.1 })

  greatest = greatest_of(energies)
  for i, energy in energies {
    if energy == greatest { return (i, greatest) }
  }

  (0, 0.0)
}

spec fn is_among(energies: [F64], value: F64) -> Bool {
  value >= 0.0 and (identical(value, 0.0) or any energy in energies { identical(energy, value) })
}

inline fn greatest_of(energies: [F64]) -> F64 {
  claim is_among(energies, result), every energy in energies { not (energy > result) }

  var tops = silent_row, greatest = 0.0
  for number in 0..energies.size / lane_count {
    for k in 0..lane_count {
      invariant every top in tops { is_among(energies, top) }
      invariant every i in 0..number * lane_count + k { not (energies[i] > tops[i % lane_count]) }

      tops[k] = greater(energies[number * lane_count + k], tops[k])
    }
  }

  for k in 0..lane_count {
    // It's one of the energies, and no lane so far has a greater one.
    invariant is_among(energies, greatest), every done in 0..k { tops[done] <= greatest }

    greatest = greater(tops[k], greatest)
  }

  for at in energies.size / lane_count * lane_count..energies.size {
    greatest = greater(energies[at], greatest)
  }

  greatest
}

inline fn greater(a: F64, b: F64) -> F64 {
  if a > b { a } else { b }
}
