// Replaces what the arrivals leave of a response with groups of signed taps.
//
// Gains are fitted from the last window to the first, so that each band's energy from that window
// on is the original's. What a window misses is thus made up by the one before, which is usually
// stronger and hardly changed by it. Then each band's strongest group is fitted again, to make the
// band's total right, as far as that hardly changes the fade.

import ./bands { Band, PerBand, band_count, no_energy }
import ./overlaps { Overlaps }
import ./player
import ./pulses { Pulse, arrival_pulse, tail_pulses }
import ./taps { Arrival, Gain, Group, Taps }
import ./wav { Rate }
import ./windows { Cell }

type Fitted { cell: Cell, gain: Gain }

spec fn taps_in(fitted: [Fitted]) -> Int { fitted.sum(one => one.cell.taps.size) }

type Fitting {
  arrivals: List<Pulse>,
  fitted: List<Fitted> = [],
  added: PerBand = no_energy,  // The energy that the fitted cells add to the arrivals'.
}

// How a response fades, window by window.
pub type Fade { steps: List<Step> }

// The energy from a window's start to the response's end, and whether every window there is faint.
type Step { start: Size, energy: PerBand, is_faint: Bool }

// The frames start at the first arrival.
pub fn Fade.new(frames: [PerBand], whole: PerBand) -> Fade {
  var steps = List<Step>(), is_faint = true
  for window in reverse windows.cut(frames.size) {
    // The margin is far more than rounding can change a share.
    for band, energy in bands.total(frames[window.start..window.end]) {
      if energy / whole[band] >= 0.9 * windows.least_share { is_faint = false }
    }

    steps.push(Step { start: window.start, energy: from(frames, window.start), is_faint })
  }

  steps.reverse()
  Fade { steps }
}

// The arrivals can outlast a response, so it may have ended before a window starts.
fn Fade.from(self, window_start: Size) -> PerBand {
  @steps.first_where(step => step.start == window_start)?.energy else no_energy
}

// Returns groups with at most `tap_count` taps in all, in order of time. `response` starts at its
// first arrival, and `whole` is the energy that it and the arrivals have to come to.
pub fn fit(
  response: [F32],
  whole: PerBand,
  fade: Fade,
  arrivals: [Arrival],
  tap_count: u16,
  table: Overlaps,
) -> List<Group> {
  claim result.sum(group => group.taps.size) <= tap_count

  rate = table.rate
  early =
    player.click_response(Taps { rate, first_at: 0, arrivals, tail: [], ceiling: table.ceiling })
  cells = windows.scatter(missing(response, early, fade, rate), whole, tap_count, table)

  early_frames = bands.frame_energies(early, rate)
  var fitting = Fitting { arrivals: arrivals.map(arrival => arrival_pulse(arrival)) }
  var waiting = cells.size
  while waiting > 0 {
    invariant taps_in(fitting.fitted) + cells[..waiting].sum(cell => cell.taps.size) <= tap_count

    start = cells[waiting - 1].window.start
    earlier = cells[..waiting].partition_point(cell => cell.window.start < start)
    batch = cells[earlier..waiting]
    waiting = earlier
    wanted = minus(fade.from(start), from(early_frames, start))
    fitting.add(batch, List.filled(batch.size, any_gain), wanted, table)
  }

  strongest = fitting.take_out_strongest(table)
  ranges = strongest.map(one => one.leeway(fade, table))
  fitting.add(cells_of(strongest), ranges, minus(whole, bands.total(early_frames)), table)
  fitting.fitted.sort_by(one => (one.cell.window.start, one.cell.band))
  groups_of(fitting.fitted)
}

// In this many times `bands.ring_size`, the meter's ringing fades by 600 dB.
const rings_to_forget = 3

// Returns the energy in each frame of what the arrivals leave of a response. Once the meter has
// forgotten them that's the response's own, so it stops where the rest is too faint to get any
// taps.
fn missing(response: [F32], early: [F32], fade: Fade, rate: Rate) -> List<PerBand> {
  size = bands.frame_size(rate)
  forgotten = (early.size + rings_to_forget * bands.ring_size(rate)).ceil_div(size)
  end = fade.steps.first_where(step => step.is_faint and step.start >= forgotten)?.start

  audible = response.first_items(end.map(frames => frames * size) else response.size)
  var frames = bands.frame_energies(audible, rate, less: early)
  if end is some(count) { frames.truncate(count) }
  frames
}

fn groups_of(fitted: [Fitted]) -> List<Group> {
  claim result.sum(group => group.taps.size) == taps_in(fitted)

  fitted.map(one => Group { band: one.cell.band, gain: one.gain, taps: one.cell.taps })
}

fn cells_of(fitted: [Fitted]) -> List<Cell> {
  claim result.sum(cell => cell.taps.size) == taps_in(fitted)

  fitted.map(one => one.cell)
}

fn pulses_of(cell: Cell, gain: F64) -> List<Pulse> { tail_pulses(cell.band, cell.taps, gain) }

// The energy from a frame to the end.
fn from(frames: [PerBand], start: Size) -> PerBand {
  bands.total(frames[min(start, frames.size)..])
}

fn minus(a: PerBand, b: PerBand) -> PerBand {
  var difference = no_energy
  for band in 0..band_count { difference[band] = a[band] - b[band] }
  difference
}

type GainRange { low: F64, high: F64 }

const any_gain = GainRange { low: -F64.infinity(), high: F64.infinity() }

// To mend a band's total, a group may gain or lose these shares of the energy that the response has
// from its window on. That keeps a weak late echo from paying for an error in the strong arrivals.
// Few taps can leave the first windows empty, so there's often more to be made up than taken off.
const most_gained = 0.3
const most_lost = 0.1

fn Fitted.leeway(self, fade: Fade, table: Overlaps) -> GainRange {
  (band, gain, unit) = (@cell.band, F64(@gain.value()), pulses_of(@cell, 1.0))

  // The square of the gain that would give the group all of that energy.
  full = fade.from(@cell.window.start)[band] / overlap(unit, unit, table)[band]
  most = (gain * gain + most_gained * full).sqrt()
  left = gain * gain - most_lost * full
  least = if left > 0.0 { left.sqrt() } else { -most }
  if gain > 0.0 {
    GainRange { low: least, high: most }
  } else {
    GainRange { low: -most, high: -least }
  }
}

// Neighboring bands leak into each other, so their gains are solved in turn, this many times over.
const sweeps = 12

// Gives gains to cells of different bands, so that in those bands the groups add `wanted` in all,
// or as near to it as each cell's range allows.
fn Fitting.add(edit self, cells: [Cell], ranges: [GainRange], wanted: PerBand, table: Overlaps) {
  claim taps_in(@fitted) <= taps_in(old @fitted) + cells.sum(cell => cell.taps.size)

  batch = @batch_of(cells, table)
  var gains = List.filled(cells.size, 0.0)
  for _ in 0..sweeps {
    for i, cell in cells {
      gains[i] = 0.0
      lacking = wanted[cell.band] - @added[cell.band] - batch.energy(gains, cell.band)
      gains[i] = batch.gain_to_add(lacking, i, gains, cell.band, ranges[i])
    }
  }

  for i, cell in cells {
    invariant taps_in(@fitted) <= taps_in(old @fitted) + cells[..i].sum(done => done.taps.size)

    gain = Gain.nearest(gains[i])
    gains[i] = F64(gain?.value() else 0.0)
    if gain is some(kept) { @fitted.push(Fitted { cell, gain: kept }) }
  }

  for band in 0..band_count { @added[band] += batch.energy(gains, band) }
}

fn Fitting.take_out_strongest(edit self, table: Overlaps) -> List<Fitted> {
  claim taps_in(@fitted) + taps_in(result) == taps_in(old @fitted)

  var taken = List<Fitted>()
  for band in 0..band_count {
    at = @fitted.find_max_by(one => if one.cell.band == band { one.strength() } else { 0.0 })
    if at is some(i) and @fitted[i].cell.band == band { taken.push(@fitted.remove(i)) }
  }

  batch = @batch_of(cells_of(taken), table)
  gains = taken.map(one => F64(one.gain.value()))
  for band in 0..band_count { @added[band] -= batch.energy(gains, band) }
  taken
}

fn Fitted.strength(self) -> F64 { F64(@gain.value()).powi(2) * F64(@cell.taps.size) }

fn Fitting.batch_of(self, cells: [Cell], table: Overlaps) -> Batch {
  start = cells.map(cell => cell.taps[0].delay - table.reach).min() else 0
  end = cells.map(cell => cell.taps[cell.taps.size - 1].delay + table.reach).max() else 0
  fixed = @pulses_between(start, end)
  units = cells.map(cell => pulses_of(cell, 1.0))
  Batch {
    with_fixed: units.map(unit => overlap(unit, fixed, table)),
    with_each_other: units.map(a => units.map(b => overlap(a, b, table))),
  }
}

fn Fitting.pulses_between(self, start: Int, end: Int) -> List<Pulse> {
  var pulses = copy @arrivals
  for one in @fitted {
    if one.cell.taps[0].delay < end { pulses.append(pulses_of(one.cell, F64(one.gain.value()))) }
  }

  pulses.retain(pulse => start < pulse.delay < end)
  pulses
}

// The overlaps of some cells at a gain of 1, with the taps that are fixed and with each other.
type Batch { with_fixed: List<PerBand>, with_each_other: List<List<PerBand>> }

// The energy that the cells add to a band at these gains.
fn Batch.energy(self, gains: [F64], band: Band) -> F64 {
  var sum = 0.0
  for i, gain in gains {
    sum += gain * (@with_fixed[i][band] + @cross(i, gains, band))
  }

  sum
}

// The overlap of one cell with everything that sounds.
fn Batch.cross(self, cell: Size, gains: [F64], band: Band) -> F64 {
  var sum = @with_fixed[cell][band]
  for other, gain in gains { sum += gain * @with_each_other[cell][other][band] }
  sum
}

// A silent cell that's given the gain g adds square * g^2 + 2 * cross * g to the band. This returns
// the smaller g in the range that adds `energy`, or if there's none, the one that comes nearest.
fn Batch.gain_to_add(
  self,
  energy: F64,
  cell: Size,
  gains: [F64],
  band: Band,
  range: GainRange,
) -> F64 {
  square = @with_each_other[cell][cell][band]
  cross = @cross(cell, gains, band)
  discriminant = cross * cross + square * energy
  root = if discriminant > 0.0 { discriminant.sqrt() } else { 0.0 }

  // If the range has both signs, the choice of root goes by the fixed taps alone, or neighbors
  // could flip each other forever.
  side = if range.low < 0.0 < range.high { @with_fixed[cell][band] } else { range.low }
  gain = (root.copysign(side) - cross) / square
  if gain < range.low { range.low } else if gain > range.high { range.high } else { gain }
}

simd fn overlap(pulses: [Pulse], others: [Pulse], table: Overlaps) -> PerBand {
  var lower = [0.0; band_count - 1], top = 0.0  // The lower bands make a whole vector.
  var places = List.filled(others.size, 0)
  for a in pulses {
    for i, b in others { places[i] = table.fetch(a.voice, b.voice, b.delay - a.delay) }
    for i, b in others {
      each_band = table.at(places[i])
      gain = a.gain * b.gain
      for band in 0..band_count - 1 { lower[band] += gain * each_band[band] }
      top += gain * each_band[band_count - 1]
    }
  }

  [lower[0], lower[1], lower[2], lower[3], top]
}
