import ./correlation
import ./fixtures { gain_of }
import ./player
import ./taps { Arrival, Taps }

test "the table predicts the measured energy of any two taps" {
  overlaps = Overlaps.new(8000)
  one = gain_of(1.0)
  lag = each(0, 1, 9, 479, 480)
  for a in 0..lane_count {
    for b in 0..lane_count {
      arrivals = [
        Arrival { delay: 0, voice: a, gain: one },
        Arrival { delay: lag, voice: b, gain: one },
      ]
      response = player.click_response(Taps { rate: 8000, first_at: 0, arrivals, tail: [] })

      // Rounding the samples to 24 bits spreads this much noise over the bands.
      rounding = response.sum(sample => F64(sample * sample)).ldexp(-48)
      for band, measured in bands.energies(response, 8000) {
        apart = overlaps.between(a, a, 0)[band] + overlaps.between(b, b, 0)[band]
        shared_part = overlaps.between(a, b, lag)[band] + overlaps.between(b, a, -lag)[band]
        expect (apart + shared_part - measured).abs() < apart * 0.001 + rounding
      }
    }
  }
}

test "a click in a signal overlaps as a sharp tap does" {
  overlaps = Overlaps.new(8000)
  weights = [5.0, 4.0, 3.0, 2.0, 1.0]
  click = List.filled_by(700, n => if n == 50 { 1.0 } else { 0.0 })
  by_voice = correlation.with_voices(click, 200, weights, 8000, none)
  for at in 0..200 {
    for voice in 0..lane_count {
      expected = weigh(overlaps.between(voices.sharp, voice, at - 50), weights)
      expect (by_voice[voice][at] - expected).abs() < 1e-6
    }
  }
}

test "a signal's overlaps are the very ones that Banks give" (
  numbers: List<i16>,
  rate: Rate,
  ceiling: Ceiling?,
) {
  signal = numbers.map(number => F64(number) / 1000.0)
  weights = [5.0, 4.0, 3.0, 2.0, 0.1]
  weighed = meter_both_ways(signal, rate).map(row => weigh(row[..band_count], weights))
  rows = against_voices(weighed, rate, ceiling)
  count = each(signal.size, signal.size / 2)
  expect correlation.with_voices(signal, count, weights, rate, ceiling)
    == List.filled_by(lane_count, voice => rows[..count].map(row => row[voice]))
}
