// A sound's energy and its peak. Neither is weighted, as a level in dB(A) is.

import cores
import math
import ./outcome { Trouble }
import ./wav_files { WavFile }

pub data Strength { energy: F64 = 0.0, peak: F32 = 0.0 }

const lanes = 32

// The energy isn't finite unless every sample is.
pub simd fn Strength.of(samples: [F32]) -> Strength {
  var energies = [0.0; lanes], peaks = [F32(0); lanes]
  for start in 0..samples.size - lanes + 1 by lanes {
    row = samples[start..start + lanes]
    for k in 0..lanes { energies[k] += F64(row[k]) * F64(row[k]) }
    for k in 0..lanes {
      peaks[k] = if row[k].abs() > peaks[k] { row[k].abs() } else { peaks[k] }
    }
  }

  var strength = Strength { energy: math.sum(energies) }
  for peak in peaks { strength.add(Strength { peak }) }
  for sample in samples.last_items(samples.size % lanes) {
    strength.add(Strength { energy: F64(sample) * F64(sample), peak: sample.abs() })
  }

  strength
}

pub fn Strength.add(edit self, more: Strength) {
  @energy += more.energy
  @peak = @peak.max_ignoring_nan(more.peak)
}

// Each core adds up parts of this many samples, and reads a piece of one at a time.
const part_size = 1 << 20
const piece_size = 1 << 14

// It fails if any of the file's samples can't be used.
pub fn energy_of(sound: WavFile) -> F64 fails Trouble {
  count = sound.layout.count
  firsts = List.filled_by(count.ceil_div(part_size), i => i * part_size)
  energies = cores.map(firsts, first => {
    var piece = List.filled(piece_size, F32(0)), energy = 0.0
    for start in first..min(first + part_size, count) by piece_size {
      sound.read(start, edit piece)
      energy += Strength.of(piece).energy
    }

    energy
  })

  energies.sum()
}

test "every sample counts" (numbers: List<i16>) {
  samples = (numbers + numbers + numbers).map(number => F32(number))
  expect Strength.of(samples) == Strength {
    energy: F64(3 * numbers.sum(number => Int(number) * Int(number))),
    peak: F32(numbers.map(number => Int(number).abs()).max() else 0),
  }
}
