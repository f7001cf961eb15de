import math { tau }
import random

// The textbook power gain of a digital four-pole Butterworth low-pass filter.
fn low_pass_power(hertz: Int, edge: Int, rate: Rate) -> F64 {
  ratio = (tau / 2.0 * F64(hertz) / F64(rate)).tan() / (tau / 2.0 * F64(edge) / F64(rate)).tan()
  1.0 / (1.0 + ratio.powi(8))
}

test "a tone is shared among the bands as the textbook says" {
  rate: Rate = each(8000, 44_100)
  hertz = each(63, 160, 800, 2000, 3800)

  // The tone swells and fades over half a second, so that its ends don't spread it.
  size = rate / 2
  tone = List.filled_by(size, n => {
    F32((tau * F64(hertz * n) / F64(rate)).sin() * (tau / 2.0 * F64(n) / F64(size)).sin().powi(2))
  })

  whole = F64(size) * 3.0 / 16.0
  below = [160, 450, 1250, 3550].map(edge => low_pass_power(hertz, edge, rate))
  for band, energy in energies(tone, rate) {
    under_top = if band < 4 { below[band] } else { 1.0 }
    over_bottom = if band > 0 { 1.0 - below[band - 1] } else { 1.0 }
    expect (energy / whole - under_top * over_bottom).abs() < 0.001
  }
}

test "a click at the very end is measured in full" {
  rate: Rate = each(8000, 48_000, 384_000)
  alone = energies([1.0], rate)
  with_room = energies([F32(1.0)] + List.filled(rate / 10, F32(0)), rate)
  for band in 0..band_count { expect (alone[band] / with_room[band] - 1.0).abs() < 1e-8 }
  expect (alone.sum() - 1.0).abs() < 0.01
}

expect energies([], 8000) == no_energy
expect [0, 1, 4].map(band => name(band)) == ["below 160 Hz", "160-450 Hz", "above 3550 Hz"]

fn plain_frame_energies(samples: [F32], rate: Rate) -> List<PerBand> {
  size = frame_size(rate)
  var bank = meter(rate), rows = List.filled(size, silent_row)
  var frames = List<PerBand>()
  for start in 0..samples.size + ring_size(rate) by size {
    for i, edit row in rows {
      row = if start + i < samples.size {
        [F64(samples[start + i]); lane_count]
      } else {
        silent_row
      }
    }

    bank.run(edit rows)
    var energy = no_energy
    for row in rows {
      for band in 0..band_count { energy[band] += row[band] * row[band] }
    }

    frames.push(energy)
  }

  frames
}

test "the folded meter gives the very numbers that a Bank does" (numbers: List<i16>, rate: Rate) {
  samples = numbers.map(number => F32(number) / 1000.0)
  expected = plain_frame_energies(samples, rate)
  frames = frame_energies(samples, rate)
  expect frames.size == expected.size
  for i, frame in frames {
    // They can drop a state of under 1e-100 at different times.
    for band, energy in frame { expect (energy - expected[i][band]).abs() < 1e-150 }
  }
}

test "skipping silence changes no bit of the total" (numbers: List<i16>, silent: u8, rate: Rate) {
  samples = List.filled(silent, F32(0)) + numbers.map(number => F32(number) / 1000.0)
  expected = total(plain_frame_energies(samples, rate))
  expect energies(samples, rate) == expected

  start = each(Int(silent), samples.size / 2)
  expect energies_and_frames(samples, rate, start)
    == (expected, frame_energies(samples[start..], rate))
}

test "it can measure the difference of two sounds" (first: List<i16>, second: List<i16>) {
  (samples, less) = (first.map(number => F32(number)), second.map(number => F32(number)))
  difference = List.filled_by(max(samples.size, less.size), i => {
    (samples.get(i) else 0.0) - (less.get(i) else 0.0)
  })

  expect frame_energies(samples, 11_025, less) == frame_energies(difference, 11_025)
}

// Generated lists seldom outlast a frame, let alone reach the part that's measured in place.
test "the folded meter matches a Bank on a sound that's many frames long" (seed: u32, rate: Rate) {
  set_time_limit(120s)
  var rng = random.new(seed)
  size = frame_size(rate)
  samples = List.filled(rng.below(3 * size), F32(0))
    + List.filled_by(20 * size + rng.below(size), _ => F32(rng.normal()))
  expected = plain_frame_energies(samples, rate)
  expect energies(samples, rate) == total(expected)
  expect frame_energies(samples, rate)[..20] == expected[..20]
}
