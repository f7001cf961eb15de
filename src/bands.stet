// The frequency bands, and how a sound's energy in each is measured.

import ./biquads { Bank, Biquad, Row, butterworth, lane_count, silent_row }
import ./crossover { Memory, Section, lead }
import ./wav { Rate }

pub const band_count = 5

// The edges between the bands, in hertz. They're about an octave and a half apart.
const edges = [160, 450, 1250, 3550]

pub type Band = Int where 0 <= it < band_count

// A number for each band, lowest first.
pub type PerBand = [F64; band_count]

pub const no_energy: PerBand = [0.0; band_count]

pub fn name(band: Band) -> Text {
  if band == 0 { return "below {edges[0]} Hz" }
  if band == band_count - 1 { return "above {edges[band - 1]} Hz" }
  "{edges[band - 1]}-{edges[band]} Hz"
}

// A frequency in hertz. Under a lower one, a filter would ring for longer than `ring_size`.
pub type Ceiling = Int where 280 <= it <= 3550

// Returns a filter for each band, whose sides fall by 12 dB an octave for each section. A ceiling
// pulls down each upper edge that's above it, though never below the band's lower edge.
pub fn filters(rate: Rate, sections: Size, ceiling: Ceiling? = none) -> List<List<Biquad>> {
  claim result.size == band_count, every chain in result { biquads.all_butterworth(chain) }

  List.filled_by(band_count, band => {
    low = if band > 0 { edges[band - 1] } else { 0 }
    var chain = List<Biquad>()
    if band > 0 { chain.append(butterworth(:high, low, rate, sections)) }
    if band < edges.size {
      high = if ceiling is some(hertz) { hertz.clamp(low, edges[band]) } else { edges[band] }
      chain.append(butterworth(:low, high, rate, sections))
    }

    chain
  })
}

pub const meter_sections = 2

// The filters that define a band's energy. Each band is in the lane of its number.
pub fn meter(rate: Rate) -> Bank { Bank.new(filters(rate, meter_sections)) }

// The samples in 60 ms, by when a click has faded by 80 dB in every filter of this program.
pub fn ring_size(rate: Rate) -> Int { rate * 60 / 1000 }

// The samples in a frame, which is about a millisecond.
pub fn frame_size(rate: Rate) -> Int { rate / 1000 }

// Returns the energy in each frame of the sound, and of the meter's ringing after it. `less` is
// first taken from the sound.
pub fn frame_energies(samples: [F32], rate: Rate, less: [F32] = []) -> List<PerBand> {
  (_, frames) = metered(samples, rate, 0, less)
  frames
}

// What the meter remembers. It adds up the whole sound in frames of their own, which start `offset`
// samples into the others, so that the sum rounds the same way whatever silence was skipped.
type Meter {
  offset: Size,
  phase: Size = 0,
  memory: Memory<meter_sections> = Memory<meter_sections> {},
  latest: Row = silent_row,
  whole: Row = silent_row,
  time: ProofOnly<Int> = proof_only(-lead),  // Of the next sample that it takes.
}

// Returns the energy in all and in each frame, of a sound that follows `silent` samples of silence.
fn metered(samples: [F32], rate: Rate, silent: Size, less: [F32] = []) -> (PerBand, List<PerBand>) {
  // Though the sound comes in parts, the filters get each sample once and in order, and then
  // silence until they've rung out.
  claim before measure(_, given, part, step, due) {
    due.size == 0 or is_part_of(part, due.size * step + lead, given.time, samples, less)
  }

  claim last measure(_, ended, _, _, _) returned _ and ended.time >= samples.size + ring_size(rate)

  size = frame_size(rate)
  sections = crossover.fold<meter_sections>(filters(rate, meter_sections))
  var frames =
    List.filled((max(samples.size, less.size) + ring_size(rate)).ceil_div(size), no_energy)
  var state = Meter { offset: (-silent).floor_mod(size) }

  // Only the frames at each end need a copy of their samples.
  changed = less.size.ceil_div(size)
  var beginning = excerpt(samples, -lead, changed * size + 2 * lead)
  for i, sample in less {
    invariant is_part_of(beginning, changed * size + 2 * lead, -lead, samples, less[..i])

    beginning[lead + i] -= sample
  }

  // The middle bands get their head start in a short frame before the sound.
  var before = [no_energy]
  measure(sections, edit state, beginning, lead, edit before)
  measure(sections, edit state, beginning[lead..], size, edit frames[..changed])

  inside = max((samples.size - lead) / size, changed)
  middle = samples[min(changed * size, samples.size)..]
  measure(sections, edit state, middle, size, edit frames[changed..inside])
  ending = excerpt(samples, inside * size, (frames.size - inside) * size + lead)
  measure(sections, edit state, ending, size, edit frames[inside..])
  (total([by_band(state.whole), by_band(state.latest)]), frames)
}

// The part starts with `count` samples from `time` on, of the sound less the other.
spec fn is_part_of(part: [F32], count: Int, time: Int, samples: [F32], less: [F32]) -> Bool {
  count <= part.size and every i in 0..count {
    sample = samples.get(time + i) else 0.0
    identical(part[i], if less.get(time + i) is some(other) { sample - other } else { sample })
  }
}

inline fn by_band(row: Row) -> PerBand {
  var numbers = no_energy
  for band in 0..band_count { numbers[band] = row[crossover.lane_of(band)] }
  numbers
}

// Returns `size` samples from `start` on, with silence wherever that's outside the sound.
pub fn excerpt(samples: [F32], start: Int, size: Size) -> List<F32> {
  require -Size.largest() <= start <= Size.largest()

  claim result.size == size
  claim every i, sample in result { identical(sample, samples.get(start + i) else 0.0) }

  source = samples[start.clamp(0, samples.size)..(start + size).clamp(0, samples.size)]
  skipped = (-start).clamp(0, size)
  var out = List.filled(size, F32(0))
  out[skipped..skipped + source.size].copy_from(source)
  out
}

// Fills in frames of `size` samples. It reads `lead` samples more.
simd fn measure(
  sections: [Section; meter_sections],
  edit state: Meter,
  samples: [F32],
  size: Size,
  edit frames: [PerBand],
) {
  require frames.size == 0 or frames.size * size + lead <= samples.size
  proved require state.time <= 1 << 60

  claim state.time == old state.time + frames.size * size

  var memory = copy state.memory, latest = copy state.latest, phase = state.phase % lead
  var pairs = List.filled(size, [0.0; 2])
  for number, edit frame in frames {
    source = samples[number * size..][..size + lead]
    for i in 0..size { pairs[i] = [F64(source[i]), F64(source[i + lead])] }
    var energy = silent_row
    for i in 0..size {
      if i == state.offset {
        for k in 0..lane_count { state.whole[k] += latest[k] }
        latest = silent_row
      }

      [now, soon] = pairs[i]
      y = memory.step(sections, phase, [0.0, 0.0, 0.0, now, soon, soon, soon, now])
      phase = (phase + 1) % lead
      for k in 0..lane_count {
        energy[k] += y[k] * y[k]
        latest[k] += y[k] * y[k]
      }
    }

    frame = by_band(energy)
    memory.flush()
  }

  state.memory = memory
  state.latest = latest
  state.phase = phase
  state.time = proof_only(state.time + frames.size * size)
}

pub fn total(frames: [PerBand]) -> PerBand {
  var sum = no_energy
  for frame in frames {
    for band in 0..band_count { sum[band] += frame[band] }
  }

  sum
}

// Returns the sum of the squared samples in each band. A full-scale click has 1 in all.
pub fn energies(samples: [F32], rate: Rate) -> PerBand {
  silent = leading_silence(samples)
  metered(samples[silent..], rate, silent).0
}

// Returns `energies`, and the `frame_energies` of the samples from `start` on. It takes just one
// pass if that's where the sound starts.
pub fn energies_and_frames(samples: [F32], rate: Rate, start: Size) -> (PerBand, List<PerBand>) {
  require start <= samples.size

  if start == leading_silence(samples) { return metered(samples[start..], rate, start) }
  (energies(samples, rate), frame_energies(samples[start..], rate))
}

fn leading_silence(samples: [F32]) -> Size {
  samples.find_where(sample => sample != 0.0) else samples.size
}

pub fn decibels(energy: F64) -> F64 { 10.0 * energy.log10() }
