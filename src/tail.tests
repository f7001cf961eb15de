import ./decibels
import ./fixtures { Street, fading_noise, gain_of, street }
import ./voices

const rate = 16_000

// Returns the response that a click of 0.25 and a fitted tail stand for.
fn refitted(response: [F32], tap_count: u16) -> List<F32> {
  gain = gain_of(0.25)
  arrivals = [Arrival { delay: 0, voice: voices.sharp, gain }]
  frames = bands.frame_energies(response, rate)
  whole = bands.total(frames)
  tail = fit(response, whole, Fade.new(frames, whole), arrivals, tap_count, Overlaps.new(rate))
  expect tail.sum(group => group.taps.size) <= tap_count
  player.click_response(Taps { rate, first_at: 0, arrivals, tail })
}

const loud_tail = Street {
  silence: 0,
  clicks: [(0, 0.25)],
  tail_heights: [0.1, 0.1, 0.05, 0.03, 0.02],
}

test "each band's energy is right, even with few taps" {
  response = street(each(1, 2, 3), rate, loud_tail)
  reduced = bands.energies(refitted(response, each(20, 400)), rate)
  for band, energy in bands.energies(response, rate) {
    expect decibels.of_ratio(reduced[band] / energy).abs() < 0.02
  }
}

test "each band fades as the original does, for its first 30 dB" {
  response = street(each(1, 2, 3), rate, loud_tail)
  original = bands.frame_energies(response, rate)
  reduced = bands.frame_energies(refitted(response, 400), rate)
  whole = from(original, 0)
  for ms in 0..1000 by 20 {
    for band, left in from(original, ms) {
      if left > whole[band] / 1000.0 {
        expect decibels.of_ratio(from(reduced, ms)[band] / left).abs() < 3.0
      }
    }
  }
}

test "a response that the arrivals explain gets no tail" {
  response = refitted([0.25, 0.0, 0.0], 400)
  expect response[0] == 0.25 and response[1..].all(sample => sample == 0.0)
}

test "leaving out the faint end changes no cell" {
  var response = fading_noise(1, rate, [0.1; band_count], [0.3; band_count])
  echo: F32 = each(0.0, 0.001, 0.01)
  response[14_000] += echo
  frames = bands.frame_energies(response, rate)
  whole = bands.total(frames)
  trimmed = missing(response, [0.25], Fade.new(frames, whole), rate)
  if echo == 0.0 { expect trimmed.size < frames.size / 2 }

  response[0] -= 0.25
  table = Overlaps.new(rate)
  expect windows.scatter(trimmed, whole, 400, table)
    == windows.scatter(bands.frame_energies(response, rate), whole, 400, table)
}
