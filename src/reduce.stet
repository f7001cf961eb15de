// Reduces one response to taps, and judges the result. Nothing here depends on any other response,
// and gains are on the scale of the response's own samples.

import crc
import ./arrivals
import ./bands { Ceiling }
import ./decibels { Decibels }
import ./overlaps { Overlaps }
import ./packing { Reduced }
import ./player
import ./rules
import ./tail { Fade }
import ./taps { Taps }
import ./traffic_level { level_by_click, level_of_samples }
import ./verdict { Measures, Tolerance }
import ./wav { Rate, Sound }

pub type Budget = Int where 1 <= it <= 5000
pub type EarlySpan = Duration where 1ms <= it <= 1s, "has to be from 1ms to 1s"
pub type OnsetRange = Int where 0 <= it <= 1000

pub data Settings { budget: Budget, tolerance: Tolerance, early: EarlySpan, onset_db: OnsetRange }

pub table Problem | message: Str {
  silent          | "it's silent, so it has no first arrival"
  dither          | "its first arrival can't be told from dither: lower --onset-db, or export it as floats"
  too_long        | "it's too long for its filtered sound to fit in a WAV file"
  out_of_range    | "its first arrival is too faint or too strong to be stored as a gain"
  inaudible       | "its taps wouldn't sound its first arrival at the right height"
  changed         | "it has changed since it was read"
}

// This leaves room for taps and ringing after a response's end.
const max_response_size = wav.max_samples - (1 << 20)

// An arrival costs a multiplication, so at most one tap in this many is an arrival.
const taps_per_arrival = 5

// These are tried in turn on a response whose bands don't match without one. They're a third of an
// octave apart.
const ceilings: [Ceiling] = [3550, 2800, 2240, 1800, 1400, 1120, 900, 710, 560, 450, 355, 280]

pub fn tap_count(taps: Taps) -> Int { taps.arrivals.size + taps.tail.sum(group => group.taps.size) }

// A response's reduction so far. Each attempt needs the table for its ceiling, which is slow to
// make and large to keep, so the caller can take many responses through their attempts in step.
pub type Reduction {
  pub readonly original: ProofOnly<Sound>,
  pub readonly target: Target,
  checksum: u64?,  // Of the original, unless the first attempt's bands matched.
  attempts: Size = 1,
  pub readonly best: Reduced,  // The first attempt whose bands match, or else the nearest.
  best_number: Size = 0,
  unjudged: List<Unjudged> = [],
}
  claim rules.are_kept(@best, @original, @target.settings)
  claim @target.is_of(@original)
  claim if @checksum is some(sum) {
    sum == checksum_of(@original)
  } else {
    @best.verdict.has_matching_bands()
  }
  claim every one in @unjudged { @target.allows(one.taps) }

// What's been measured of a response, and what was asked for it.
pub data Target {
  rate: Rate,
  first_at: Size,
  first_height: F32,
  whole: Measures,
  fade: Fade,
  settings: Settings,
}

spec fn Target.is_of(self, response: Sound) -> Bool {
  @rate == response.rate
    and arrivals.is_first_arrival(response.samples, F64(@settings.onset_db), @first_at)
    and identical(@first_height, response.samples[@first_at])
    and not response.encoding.could_be_dither(@first_height)
    and identical(@whole.energies, bands.energies(response.samples, response.rate))
    and identical(@whole.level, level_of_samples(response.samples, response.rate))
}

spec fn Target.allows(self, taps: Taps) -> Bool {
  rules.is_within_budget(taps, @settings.budget)
    and taps.first_at == @first_at
    and taps.rate == @rate
}

// An attempt whose first moments are already too loud, by `excess`. It's only worth measuring in
// full if no later one's bands match, and it might be the nearest.
type Unjudged { number: Size, taps: Taps, excess: Decibels }

// This bounds the memory that a waiting response takes.
const most_unjudged = 6

// Measures a response and makes the first attempt, whose bands nearly always match.
pub fn Reduction.new(response: Sound, settings: Settings, table: Overlaps) -> Reduction
    fails Problem {
  require table.rate == response.rate, table.ceiling is none

  claim if succeeds {
    identical(result.original, response) and result.target.settings == settings
  }

  target = Target.new(response, settings)
  best =
    target.judge(target.attempt(response.samples[target.first_at..], table), proof_only(response))
  checksum = if best.verdict.has_matching_bands() { none } else { checksum_of(response) }
  Reduction { original: proof_only(response), target, checksum, best }
}

fn checksum_of(response: Sound) -> u64 {
  crc.crc64(u64(response.rate), wav.sample_bytes(response.samples))
}

fn Target.new(response: Sound, settings: Settings) -> Target fails Problem {
  claim if succeeds { result.is_of(response) and result.settings == settings }

  if response.samples.size > max_response_size { fail :too_long }
  first_at = arrivals.find_first(response.samples, F64(settings.onset_db)) else fail :silent
  first_height = response.samples[first_at]
  if response.encoding.could_be_dither(first_height) { fail :dither }

  rate = response.rate
  level = level_of_samples(response.samples, rate)
  (energies, frames) = bands.energies_and_frames(response.samples, rate, first_at)
  whole = Measures { energies, level }
  Target { rate, first_at, first_height, whole, fade: Fade.new(frames, energies), settings }
}

// Which table an attempt needs.
pub data TableKey { rate: Rate, ceiling: Ceiling? }

// Returns none once there are no more attempts to make.
pub fn Reduction.next_table(self) -> TableKey? {
  if @best.verdict.has_matching_bands() { return none }
  TableKey { rate: @target.rate, ceiling: try ceilings.get(@attempts - 1) }
}

// Makes the next attempt. The response isn't kept, so it has to be given again.
pub fn Reduction.advance(edit self, response: Sound, table: Overlaps) fails Problem {
  require @next_table() == TableKey { rate: table.rate, ceiling: table.ceiling }

  claim identical(@original, old @original), identical(@target, old @target)
  claim if succeeds { @attempts == old @attempts + 1 }

  // It takes the response that was measured, and none that has another checksum.
  claim if identical(response, @original) { never fails :changed }
  claim if succeeds { checksum_of(response) == checksum_of(@original) }

  if checksum_of(response) != @checksum { fail :changed }
  number = @attempts
  taps = @target.attempt(response.samples[@target.first_at..], table)
  @attempts += 1

  // These attempts' bands seldom match.
  if @target.early_excess(taps) is some(excess) {
    @unjudged.push(Unjudged { number, taps, excess })
  } else {
    @judge(number, taps)
  }

  if @attempts > ceilings.size or @unjudged.size > most_unjudged { @judge_the_rest() }
}

fn Target.attempt(self, body: [F32], table: Overlaps) -> Taps fails Problem {
  claim if succeeds { @allows(result) }

  (energies, span) = (@whole.energies, min(@span(), body.size))
  early = arrivals.choose(body, energies, span, @settings.budget.ceil_div(taps_per_arrival), table)
    else fail :out_of_range
  groups = tail.fit(body, energies, @fade, early, u16(@settings.budget - early.size), table)
  Taps { rate: @rate, first_at: @first_at, arrivals: early, tail: groups, ceiling: table.ceiling }
}

fn Target.span(self) -> Size { @settings.early.micros() * @rate / 1_000_000 }

// Returns how far too loud a band is by when the arrivals have rung out, if that's over the
// tolerance. The rest of the taps' response could only add to its energy.
fn Target.early_excess(self, taps: Taps) -> Decibels? {
  start = player.click_start(taps, @span() + bands.ring_size(@rate))
  frames = bands.frame_energies(start, @rate)
  so_far = bands.total(frames[..start.size / bands.frame_size(@rate)])
  loudest = try verdict.deviations_by_band(@whole.energies, so_far).max()

  // The whole is added up in other frames, so its rounding might differ.
  if loudest - 0.01 > @settings.tolerance { loudest - 0.01 } else { none }
}

// The verdict doesn't trust the fitting. It measures what the player really makes of the taps.
fn Target.judge(self, take taps: Taps, original: ProofOnly<Sound>) -> Reduced fails Problem {
  proved require @is_of(original), @allows(taps)

  claim if succeeds { rules.are_kept(result, original, @settings) } else { fails :inaudible }

  click = player.click_response(taps)
  if not ((F64(click[@first_at]) / F64(@first_height) - 1.0).abs() <= 1e-4) { fail :inaudible }
  played = Measures { energies: bands.energies(click, @rate), level: level_by_click(taps, click) }
  Reduced { taps, verdict: verdict.judge(@whole, played, @settings.tolerance) }
}

fn Reduction.judge(edit self, number: Size, take taps: Taps) fails Problem {
  proved require @target.allows(taps), @checksum is not none

  claim identical(@original, old @original), identical(@target, old @target)

  judged = @target.judge(taps, @original)
  if @would_be_best(number, judged.verdict.largest_band_deviation()) {
    @best = judged
    @best_number = number
  }
}

fn Reduction.would_be_best(self, number: Size, deviation: Decibels) -> Bool {
  (deviation, number) < (@best.verdict.largest_band_deviation(), @best_number)
}

fn Reduction.judge_the_rest(edit self) fails Problem {
  proved require @checksum is not none

  claim identical(@original, old @original), identical(@target, old @target)

  while @unjudged.find_min_by(one => one.excess) is some(at) {
    one = @unjudged.swap_remove(at)
    if @would_be_best(one.number, one.excess) { @judge(one.number, one.taps) }
  }
}
