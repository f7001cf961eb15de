// Reduces one response to taps, and judges the result. Nothing here depends on any other response,
// and gains are on the scale of the response's own samples.

import ./arrivals
import ./bands { Ceiling, PerBand }
import ./overlaps { Overlaps }
import ./packing { Reduced }
import ./player
import ./tail
import ./taps { Taps }
import ./verdict { Tolerance }
import ./wav { Sound }

pub type Budget = Int where 1 <= it <= 5000
pub type EarlySpan = Duration where 1ms <= it <= 1s, "has to be from 1ms to 1s"
pub type OnsetRange = Int where 0 <= it <= 1000

pub data Settings { budget: Budget, tolerance: Tolerance, early: EarlySpan, onset_db: OnsetRange }

pub table Problem | message: Str {
  silent          | "it's silent, so it has no first arrival"
  too_long        | "it's too long for its filtered sound to fit in a WAV file"
  out_of_range    | "its first arrival is too faint or too strong to be stored as a gain"
}

// This leaves room for taps and ringing after a response's end.
const max_response_size = wav.max_samples - (1 << 20)

// An arrival costs a multiplication, so at most one tap in this many is an arrival.
const taps_per_arrival = 5

// These are tried in turn on a response that's unfit without one. They're a third of an octave
// apart.
const ceilings: [Ceiling] = [3550, 2800, 2240, 1800, 1400, 1120, 900, 710, 560, 450, 355, 280]

pub fn tap_count(taps: Taps) -> Int { taps.arrivals.size + taps.tail.sum(group => group.taps.size) }

spec fn is_within_budget(taps: Taps, budget: Int) -> Bool {
  taps.arrivals.size + taps.tail.sum(group => group.taps.size) <= budget
}

// If no attempt is fit, it returns the nearest.
pub fn reduce(response: Sound, settings: Settings) -> Reduced fails Problem {
  claim if succeeds { is_within_budget(result.taps, settings.budget) }
  claim if succeeds {
    arrivals.find_first(response.samples, F64(settings.onset_db)) == result.taps.first_at
  }

  // The verdict is about the very taps that are returned, by the tolerance that was asked for.
  claim if succeeds {
    result.verdict == verdict.judge(
      bands.energies(response.samples, response.rate),
      bands.energies(player.click_response(result.taps), response.rate),
      settings.tolerance,
    )
  }

  if response.samples.size > max_response_size { fail :too_long }
  first_at = arrivals.find_first(response.samples, F64(settings.onset_db)) else fail :silent
  whole = bands.energies(response.samples, response.rate)

  var best = attempt(response, first_at, whole, settings, none)
  for ceiling in ceilings {
    if best.verdict.is_fit() { break }
    other = attempt(response, first_at, whole, settings, ceiling)
    if other.verdict.largest_deviation() < best.verdict.largest_deviation() { best = other }
  }

  best
}

fn attempt(
  response: Sound,
  first_at: Size,
  whole: PerBand,
  settings: Settings,
  ceiling: Ceiling?,
) -> Reduced fails Problem {
  claim if succeeds { is_within_budget(result.taps, settings.budget) }

  rate = response.rate
  table = Overlaps.new(rate, ceiling)
  body = response.samples[first_at..]
  span = min(settings.early.micros() * rate / 1_000_000, body.size)
  early = arrivals.choose(body, whole, span, settings.budget.ceil_div(taps_per_arrival), table)
    else fail :out_of_range
  groups = tail.fit(body, whole, early, u16(settings.budget - early.size), table)
  taps = Taps { rate, first_at, arrivals: early, tail: groups, ceiling }

  // The verdict doesn't trust the fitting. It measures what the player really makes of the taps.
  played = bands.energies(player.click_response(taps), rate)
  Reduced { taps, verdict: verdict.judge(whole, played, settings.tolerance) }
}
