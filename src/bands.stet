// The frequency bands, and how a sound's energy in each is measured.

import ./biquads { Bank, Biquad, butterworth, lane_count, silent_row }
import ./crossover { Memory, Section, lead }
import ./wav { Rate }

pub const band_count = 5

// The edges between the bands, in hertz. They're about an octave and a half apart.
const edges = [160, 450, 1250, 3550]

pub type Band = Int where 0 <= it < band_count

// A number for each band, lowest first.
pub type PerBand = [F64; band_count]

pub const no_energy: PerBand = [0.0; band_count]

pub fn name(band: Band) -> Text {
  if band == 0 { return "below {edges[0]} Hz" }
  if band == band_count - 1 { return "above {edges[band - 1]} Hz" }
  "{edges[band - 1]}-{edges[band]} Hz"
}

// A frequency in hertz. Under a lower one, a filter would ring for longer than `ring_size`.
pub type Ceiling = Int where 280 <= it <= 3550

// Returns a filter for each band, whose sides fall by 12 dB an octave for each section. A ceiling
// pulls down each upper edge that's above it, though never below the band's lower edge.
pub fn filters(rate: Rate, sections: Size, ceiling: Ceiling? = none) -> List<List<Biquad>> {
  List.filled_by(band_count, band => {
    low = if band > 0 { edges[band - 1] } else { 0 }
    var chain = List<Biquad>()
    if band > 0 { chain.append(butterworth(:high, low, rate, sections)) }
    if band < edges.size {
      high = if ceiling is some(hertz) { hertz.clamp(low, edges[band]) } else { edges[band] }
      chain.append(butterworth(:low, high, rate, sections))
    }

    chain
  })
}

const meter_sections = 2

// The filters that define a band's energy. Each band is in the lane of its number.
pub fn meter(rate: Rate) -> Bank { Bank.new(filters(rate, meter_sections)) }

// The samples in 60 ms, by when a click has faded by 80 dB in every filter of this program.
pub fn ring_size(rate: Rate) -> Int { rate * 60 / 1000 }

// The samples in a frame, which is about a millisecond.
pub fn frame_size(rate: Rate) -> Int { rate / 1000 }

// Returns the energy in each frame of the sound, and of the meter's ringing after it.
pub fn frame_energies(samples: [F32], rate: Rate) -> List<PerBand> {
  size = frame_size(rate)
  sections = crossover.fold<meter_sections>(filters(rate, meter_sections))
  var frames = List.filled((samples.size + ring_size(rate)).ceil_div(size), no_energy)
  var memory = Memory<meter_sections> {}

  // The middle bands get their head start in a short frame before the sound.
  var before = [no_energy]
  measure(sections, edit memory, 0, excerpt(samples, -lead, 2 * lead), lead, edit before)

  inside = max(samples.size - lead, 0) / size
  measure(sections, edit memory, 0, samples, size, edit frames[..inside])
  ending = excerpt(samples, inside * size, (frames.size - inside) * size + lead)
  measure(sections, edit memory, inside * size, ending, size, edit frames[inside..])
  frames
}

// Returns `size` samples from `start` on, with silence wherever that's outside the sound.
pub fn excerpt(samples: [F32], start: Int, size: Size) -> List<F32> {
  source = samples[start.clamp(0, samples.size)..(start + size).clamp(0, samples.size)]
  skipped = (-start).clamp(0, size)
  var out = List.filled(size, F32(0))
  out[skipped..skipped + source.size].copy_from(source)
  out
}

// Fills in frames of `size` samples, after `steps` earlier samples. It reads `lead` samples more.
simd fn measure(
  sections: [Section; meter_sections],
  edit saved: Memory<meter_sections>,
  steps: Size,
  samples: [F32],
  size: Size,
  edit frames: [PerBand],
) {
  var memory = copy saved
  for number, edit frame in frames {
    start = number * size
    source = samples[start..start + size + lead]
    phase = (steps + start) % lead
    var energy = silent_row
    for i in 0..size {
      now = F64(source[i])
      soon = F64(source[i + lead])
      y = memory.step(sections, (phase + i) % lead, [0.0, 0.0, 0.0, now, soon, soon, soon, now])
      for k in 0..lane_count { energy[k] += y[k] * y[k] }
    }

    for band in 0..band_count { frame[band] = energy[crossover.lane_of(band)] }
    memory.flush()
  }

  saved = memory
}

pub fn total(frames: [PerBand]) -> PerBand {
  var sum = no_energy
  for frame in frames {
    for band in 0..band_count { sum[band] += frame[band] }
  }

  sum
}

// Returns the sum of the squared samples in each band. A full-scale click has 1 in all.
pub fn energies(samples: [F32], rate: Rate) -> PerBand { total(frame_energies(samples, rate)) }

pub fn decibels(energy: F64) -> F64 { 10.0 * energy.log10() }
