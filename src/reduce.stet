// Reduces one response to taps, and judges the result. Nothing here depends on any other response,
// and gains are on the scale of the response's own samples.

import ./arrivals
import ./bands { Ceiling, PerBand }
import ./overlaps { Overlaps }
import ./packing { Reduced }
import ./player
import ./tail { Fade }
import ./taps { Taps }
import ./verdict { Decibels, Tolerance }
import ./wav { Rate, Sound }

pub type Budget = Int where 1 <= it <= 5000
pub type EarlySpan = Duration where 1ms <= it <= 1s, "has to be from 1ms to 1s"
pub type OnsetRange = Int where 0 <= it <= 1000

pub data Settings { budget: Budget, tolerance: Tolerance, early: EarlySpan, onset_db: OnsetRange }

pub table Problem | message: Str {
  silent          | "it's silent, so it has no first arrival"
  too_long        | "it's too long for its filtered sound to fit in a WAV file"
  out_of_range    | "its first arrival is too faint or too strong to be stored as a gain"
}

// This leaves room for taps and ringing after a response's end.
const max_response_size = wav.max_samples - (1 << 20)

// An arrival costs a multiplication, so at most one tap in this many is an arrival.
const taps_per_arrival = 5

// These are tried in turn on a response that's unfit without one. They're a third of an octave
// apart.
const ceilings: [Ceiling] = [3550, 2800, 2240, 1800, 1400, 1120, 900, 710, 560, 450, 355, 280]

pub fn tap_count(taps: Taps) -> Int { taps.arrivals.size + taps.tail.sum(group => group.taps.size) }

spec fn is_within_budget(taps: Taps, budget: Int) -> Bool {
  taps.arrivals.size + taps.tail.sum(group => group.taps.size) <= budget
}

// A response's reduction so far. Each attempt needs the table for its ceiling, which is slow to
// make and large to keep, so the caller can take many responses through their attempts in step.
pub type Reduction {
  pub readonly goal: Goal,
  attempts: Size = 0,
  pub readonly best: Reduced? = none,  // The first attempt that's fit, or else the nearest.
  best_number: Size = 0,
  unjudged: List<Unjudged> = [],
}
  claim if @best is some(best) { @goal.allows(best.taps) }
  claim every one in @unjudged { @goal.allows(one.taps) }

// What's been measured of a response, and what was asked for it.
pub data Goal { rate: Rate, first_at: Size, whole: PerBand, fade: Fade, settings: Settings }

spec fn Goal.allows(self, taps: Taps) -> Bool {
  is_within_budget(taps, @settings.budget) and taps.first_at == @first_at
}

// An attempt whose first moments are already too loud, by `excess`. It's only worth measuring in
// full if no later one is fit, and it might be the nearest.
type Unjudged { number: Size, taps: Taps, excess: Decibels }

// This bounds the memory that a waiting response takes.
const most_unjudged = 6

pub fn Reduction.new(response: Sound, settings: Settings) -> Reduction fails Problem {
  claim if succeeds {
    result.goal.rate == response.rate and result.goal.settings == settings and result.best is none
  }

  claim if succeeds {
    arrivals.find_first(response.samples, F64(settings.onset_db)) == result.goal.first_at
  }

  claim if succeeds {
    identical(result.goal.whole, bands.energies(response.samples, response.rate))
  }

  if response.samples.size > max_response_size { fail :too_long }
  first_at = arrivals.find_first(response.samples, F64(settings.onset_db)) else fail :silent
  rate = response.rate
  (whole, frames) = bands.energies_and_frames(response.samples, rate, first_at)
  fade = Fade.new(frames, whole)
  Reduction { goal: Goal { rate, first_at, whole, fade, settings } }
}

// Which table an attempt needs.
pub data Need { rate: Rate, ceiling: Ceiling? }

// Returns none once there are no more attempts to make.
pub fn Reduction.need(self) -> Need? {
  best = @best else return Need { rate: @goal.rate, ceiling: none }
  if best.verdict.is_fit() { return none }
  Need { rate: @goal.rate, ceiling: try ceilings.get(@attempts - 1) }
}

// Makes the next attempt. It has to be given the same response each time.
pub fn Reduction.advance(edit self, response: Sound, table: Overlaps) fails Problem {
  require @need() == Need { rate: table.rate, ceiling: table.ceiling }

  claim identical(@goal, old @goal)
  claim if succeeds {
    @attempts == old @attempts + 1 and (@attempts > 1 or @best is not none)
  }

  // A verdict is about the very taps that come with it, by the tolerance that was asked for.
  claim if @best != old @best {
    @best is some(best)
      and best.verdict == verdict.judge(
        @goal.whole,
        bands.energies(player.click_response(best.taps), @goal.rate),
        @goal.settings.tolerance,
      )
  }

  number = @attempts
  taps = @goal.attempt(response.samples[@goal.first_at..], table)
  @attempts += 1

  // The first attempt is nearly always fit, and the others seldom are.
  if number > 0 and @goal.early_excess(taps) is some(excess) {
    @unjudged.push(Unjudged { number, taps, excess })
  } else {
    @judge(number, taps)
  }

  if @attempts > ceilings.size or @unjudged.size > most_unjudged { @judge_the_rest() }
}

fn Goal.attempt(self, body: [F32], table: Overlaps) -> Taps fails Problem {
  claim if succeeds { @allows(result) }

  span = min(@span(), body.size)
  early = arrivals.choose(body, @whole, span, @settings.budget.ceil_div(taps_per_arrival), table)
    else fail :out_of_range
  groups = tail.fit(body, @whole, @fade, early, u16(@settings.budget - early.size), table)
  Taps { rate: @rate, first_at: @first_at, arrivals: early, tail: groups, ceiling: table.ceiling }
}

fn Goal.span(self) -> Size { @settings.early.micros() * @rate / 1_000_000 }

// Returns how far too loud a band is by when the arrivals have rung out, if that makes it unfit.
// The rest of the taps' response could only add to its energy.
fn Goal.early_excess(self, taps: Taps) -> Decibels? {
  start = player.click_start(taps, @span() + bands.ring_size(@rate))
  frames = bands.frame_energies(start, @rate)
  so_far = bands.total(frames[..start.size / bands.frame_size(@rate)])
  loudest = try verdict.judge(@whole, so_far, @settings.tolerance).deviations.max()

  // The whole is added up in other frames, so its rounding might differ.
  if loudest - 0.01 > @settings.tolerance { loudest - 0.01 } else { none }
}

// The verdict doesn't trust the fitting. It measures what the player really makes of the taps.
fn Reduction.judge(edit self, number: Size, take taps: Taps) {
  proved require @goal.allows(taps)

  claim identical(@goal, old @goal)
  claim if @best != old @best {
    @best is some(best)
      and best.verdict == verdict.judge(
        @goal.whole,
        bands.energies(player.click_response(best.taps), @goal.rate),
        @goal.settings.tolerance,
      )
  }

  played = bands.energies(player.click_response(taps), @goal.rate)
  judged = Reduced { taps, verdict: verdict.judge(@goal.whole, played, @goal.settings.tolerance) }
  if @would_be_best(number, judged.verdict.largest_deviation()) {
    @best = judged
    @best_number = number
  }
}

fn Reduction.would_be_best(self, number: Size, deviation: Decibels) -> Bool {
  best = @best else return true
  (deviation, number) < (best.verdict.largest_deviation(), @best_number)
}

fn Reduction.judge_the_rest(edit self) {
  claim identical(@goal, old @goal)
  claim if @best != old @best {
    @best is some(best)
      and best.verdict == verdict.judge(
        @goal.whole,
        bands.energies(player.click_response(best.taps), @goal.rate),
        @goal.settings.tolerance,
      )
  }

  while @unjudged.find_min_by(one => one.excess) is some(at) {
    one = @unjudged.swap_remove(at)
    if @would_be_best(one.number, one.excess) { @judge(one.number, one.taps) }
  }
}
