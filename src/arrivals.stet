// Finds the first arrival, and the strongest of the early ones after it.
//
// The search is a matching pursuit. It keeps the overlap of what's still unexplained with a tap of
// every voice at every early sample, and again and again takes the tap that explains the most.

import math { pi }
import ./bands { PerBand, no_energy }
import ./biquads { Row, lane_count, silent_row }
import ./overlaps { Overlaps, weigh }
import ./taps { Arrival, Delay, Gain }
import ./voices { Voice }

// Returns the first sample that's no more than `range_db` below the peak, or none for silence.
pub fn find_first(response: [F32], range_db: F64) -> Size? {
  claim if result is some(at) { at < response.size and response[at] != 0.0 }

  var peak = F32(0)
  for sample in response { peak = peak.max_ignoring_nan(sample.abs()) }
  threshold = F64(peak) * F64(10).pow(-range_db / 20.0)
  response.find_where(sample => sample != 0.0 and F64(sample).abs() >= threshold)
}

// These are shares of the response's weighted energy. A new tap has to explain the first, and a
// change of gain, which costs no tap, the second.
const least_for_new_tap = 1e-5
const least_for_new_gain = 1e-9

// This bounds the time spent on settling the gains of taps that overlap closely.
const steps_per_tap = 12

type Pick { delay: Delay, voice: Voice, gain: F64 = 0.0 }

type Pursuit {
  // By a tap's voice, its overlap with each voice from `reach` samples before it to as many after.
  overlaps: List<List<Row>>,
  reach: Size,

  // One over each voice's overlap with itself.
  inverse_norms: Row,

  // By delay, the overlap of what's still unexplained with each voice.
  unexplained: List<Row>,
}

// Returns at most `limit` arrivals, in order, from the first `span` samples. `response` starts at
// its first arrival, which is kept at its own height, and is the only tap on that sample. Returns
// none if no gain can hold that.
pub fn choose(
  response: [F32],
  energies: PerBand,
  span: Size,
  limit: Size,
  table: Overlaps,
) -> List<Arrival>? {
  require 1 <= span <= response.size, limit >= 1

  claim if result is some(chosen) { 1 <= chosen.size <= limit }

  var pursuit = Pursuit.new(response, span, band_weights(energies, table), table)
  first = try pursuit.best_first(F64(response[0]), table.first_samples)
  pursuit.subtract(0, first.voice, F64(first.gain.value()))

  var later = pursuit.pick(limit - 1).filter_map(pick => {
    Arrival { delay: pick.delay, voice: pick.voice, gain: try Gain.nearest(pick.gain) }
  })

  later.sort_by(arrival => arrival.delay)
  [first] + later
}

// Errors count relative to their band's energy, or the loudest band would be fitted at the cost of
// the others. A wide band counts for a little more, since it tells best where an arrival is.
fn band_weights(energies: PerBand, table: Overlaps) -> PerBand {
  var weights = no_energy
  for band, width in table.between(voices.sharp, voices.sharp, 0) {
    weights[band] = width.sqrt().sqrt() / energies[band]
  }

  whole = weigh(energies, weights)
  for edit weight in weights { weight /= whole }
  weights
}

fn Pursuit.new(response: [F32], span: Size, weights: PerBand, table: Overlaps) -> Pursuit {
  reach = table.reach
  overlaps = List.filled_by(lane_count, a => List.filled_by(2 * reach, at => {
    var row = silent_row
    for b in 0..lane_count { row[b] = weigh(table.between(a, b, at - reach), weights) }
    row
  }))

  var inverse_norms = silent_row
  for voice in 0..lane_count { inverse_norms[voice] = 1.0 / overlaps[voice][reach][voice] }

  // What comes after the span is faded out over 10 ms. If it were left, taps would be misplaced to
  // imitate it, and if it were cut off, they'd imitate the cut.
  fade = table.rate / 100
  var signal = response.first_items(span + fade).map(sample => F64(sample))
  signal.grow_to(span + fade + reach, 0.0)
  for i in 0..fade {
    signal[span + i] *= 0.5 + 0.5 * (pi * F64(i) / F64(fade)).cos()
  }

  var unexplained = table.with_signal(signal, weights)
  unexplained.truncate(span + fade)
  Pursuit { overlaps, reach, inverse_norms, unexplained }
}

// Each voice can start at the given height with just one gain. This takes the one that fits best.
fn Pursuit.best_first(self, height: F64, first_samples: Row) -> Arrival? {
  if Gain.nearest(height) is none { return none }
  candidates = List.filled_by(lane_count, voice => voice).filter_map(voice => {
    Arrival { delay: 0, voice, gain: try Gain.nearest(height / first_samples[voice]) }
  })

  candidates.max_by(arrival => {
    gain = F64(arrival.gain.value())
    2.0 * gain * @unexplained[0][arrival.voice] - gain * gain / @inverse_norms[arrival.voice]
  })
}

fn Pursuit.pick(edit self, limit: Size) -> List<Pick> {
  claim result.size <= limit

  var picks = List<Pick>()
  for _ in 0..steps_per_tap * limit {
    (delay, voice, best) = strongest(@unexplained, @inverse_norms)
    may_add = picks.size < limit and best > least_for_new_tap

    // Mending an old tap's gain is preferred, since a new tap would often only make up for it.
    worth_mending = if may_add { best / 8.0 } else { least_for_new_gain }
    var at = picks.size
    if picks.find_max_by(pick => @explained_by(pick)) is some(worst)
        and @explained_by(picks[worst]) > worth_mending {
      at = worst
    } else if may_add {
      picks.push(Pick { delay, voice })
    } else {
      break
    }

    edit pick = picks[at]
    change = @unexplained[pick.delay][pick.voice] * @inverse_norms[pick.voice]
    pick.gain += change
    @subtract(pick.delay, pick.voice, change)
  }

  // Later taps can leave an earlier one with nothing to do.
  picks.retain(
    pick => pick.gain * pick.gain > least_for_new_tap / 10.0 * @inverse_norms[pick.voice]
  )
  picks
}

// The energy that the best change to this tap's gain would explain.
fn Pursuit.explained_by(self, pick: Pick) -> F64 {
  overlap = @unexplained[pick.delay][pick.voice]
  overlap * overlap * @inverse_norms[pick.voice]
}

fn Pursuit.subtract(edit self, delay: Delay, voice: Voice, gain: F64) {
  start = max(delay - @reach, 0)
  end = min(delay + @reach, @unexplained.size)
  shift = @reach - delay
  subtract_rows(edit @unexplained[start..end], @overlaps[voice][start + shift..end + shift], gain)
}

simd fn subtract_rows(edit rows: [Row], others: [Row], gain: F64) {
  require rows.size == others.size

  for i, edit row in rows {
    for k in 0..lane_count { row[k] -= gain * others[i][k] }
  }
}

// Returns the tap after the first sample that would explain the most, and how much.
simd fn strongest(unexplained: [Row], inverse_norms: Row) -> (Delay, Voice, F64) {
  var peaks = silent_row, delays = [0; lane_count]
  for delay in 1..unexplained.size {
    for k in 0..lane_count {
      square = unexplained[delay][k] * unexplained[delay][k]
      delays[k] = if square > peaks[k] { delay } else { delays[k] }
      peaks[k] = if square > peaks[k] { square } else { peaks[k] }
    }
  }

  var best: Voice = 0
  for voice in 1..lane_count {
    if peaks[voice] * inverse_norms[voice] > peaks[best] * inverse_norms[best] { best = voice }
  }

  (delays[best], best, peaks[best] * inverse_norms[best])
}
