// The frequency bands, and how a sound's energy in each is measured.

import ./biquads { Bank, Biquad, butterworth, lane_count, silent_row }
import ./wav { Rate }

pub const band_count = 5

// The edges between the bands, in hertz. They're about an octave and a half apart.
const edges = [160, 450, 1250, 3550]

pub type Band = Int where 0 <= it < band_count

// A number for each band, lowest first.
pub type PerBand = [F64; band_count]

pub const no_energy: PerBand = [0.0; band_count]

pub fn name(band: Band) -> Text {
  if band == 0 { return "below {edges[0]} Hz" }
  if band == band_count - 1 { return "above {edges[band - 1]} Hz" }
  "{edges[band - 1]}-{edges[band]} Hz"
}

// A frequency in hertz. Under a lower one, a filter would ring for longer than `ring_size`.
pub type Ceiling = Int where 280 <= it <= 3550

// Returns a filter for each band, whose sides fall by 12 dB an octave for each section. A ceiling
// pulls down each upper edge that's above it, though never below the band's lower edge.
pub fn filters(rate: Rate, sections: Size, ceiling: Ceiling? = none) -> List<List<Biquad>> {
  List.filled_by(band_count, band => {
    low = if band > 0 { edges[band - 1] } else { 0 }
    var chain = List<Biquad>()
    if band > 0 { chain.append(butterworth(:high, low, rate, sections)) }
    if band < edges.size {
      high = if ceiling is some(hertz) { hertz.clamp(low, edges[band]) } else { edges[band] }
      chain.append(butterworth(:low, high, rate, sections))
    }

    chain
  })
}

// The filters that define a band's energy. Each band is in the lane of its number.
pub fn meter(rate: Rate) -> Bank { Bank.new(filters(rate, 2)) }

// The samples in 60 ms, by when a click has faded by 80 dB in every filter of this program.
pub fn ring_size(rate: Rate) -> Int { rate * 60 / 1000 }

// The samples in a frame, which is about a millisecond.
pub fn frame_size(rate: Rate) -> Int { rate / 1000 }

// Returns the energy in each frame of the sound, and of the meter's ringing after it.
pub fn frame_energies(samples: [F32], rate: Rate) -> List<PerBand> {
  size = frame_size(rate)
  var bank = meter(rate), rows = List.filled(size, silent_row)
  var frames = List<PerBand>()
  for start in 0..samples.size + ring_size(rate) by size {
    for i, edit row in rows {
      row = if start + i < samples.size {
        [F64(samples[start + i]); lane_count]
      } else {
        silent_row
      }
    }

    bank.run(edit rows)
    var energy = no_energy
    for row in rows {
      for band in 0..band_count { energy[band] += row[band] * row[band] }
    }

    frames.push(energy)
  }

  frames
}

pub fn total(frames: [PerBand]) -> PerBand {
  var sum = no_energy
  for frame in frames {
    for band in 0..band_count { sum[band] += frame[band] }
  }

  sum
}

// Returns the sum of the squared samples in each band. A full-scale click has 1 in all.
pub fn energies(samples: [F32], rate: Rate) -> PerBand { total(frame_energies(samples, rate)) }

pub fn decibels(energy: F64) -> F64 { 10.0 * energy.log10() }
