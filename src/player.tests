import random
import ./taps { Arrival, Gain, Group }

fn gain(value: F64) -> Gain { Gain.nearest(value) else panic("it's in range") }

// Delays reach past a block, so that a run can be before, inside, across and after a sound.
fn random_taps(edit rng: random.Rng) -> Taps {
  delays = List.filled_by(4, i => if i == 0 { 0 } else { rng.below(300) }).sorted()
  arrivals = delays.map(delay => Arrival { delay, voice: rng.below(8), gain: gain(rng.normal()) })
  tail = List.filled_by(5, band => {
    taps = List.filled_by(rng.below(4), _ => {
      Tap { delay: rng.below(2500), is_negative: rng.chance(0.5) }
    })

    Group { band, gain: gain(rng.normal()), taps: taps.sorted_by(tap => tap.delay) }
  })

  Taps { rate: 8000, first_at: rng.below(2500), arrivals, tail }
}

// One multiplication for every tap and sample.
fn plain_filter(taps: Taps, sound: [F32]) -> List<F64> {
  var rows = List.filled(output_size(taps, sound.size), silent_row)
  for n, sample in sound {
    for arrival in taps.arrivals {
      rows[taps.first_at + arrival.delay + n][arrival.voice] += F64(arrival.gain.value() * sample)
    }

    for group in taps.tail {
      for tap in group.taps {
        sign = if tap.is_negative { -1.0 } else { 1.0 }
        rows[taps.first_at + tap.delay + n][3 + group.band] += sign
          * F64(group.gain.value() * sample)
      }
    }
  }

  var bank = voices.bank(taps.rate, taps.ceiling)
  bank.run(edit rows)
  rows.map(row => row.sum())
}

test "it matches a plain filter, in pieces of any size" {
  sound_size = each(0, 1, 2047, 2048, 7000)
  piece_size = each(700, 2048, 20_000)
  var rng = random.new(sound_size + piece_size)
  taps = random_taps(edit rng)
  sound = List.filled_by(sound_size, _ => F32(rng.normal()))
  expected = plain_filter(taps, sound)

  var out = List.filled(expected.size, F32(9)), player = Player.new(taps)
  for start in 0..out.size by piece_size {
    player.fill(sound, edit out[start..min(start + piece_size, out.size)])
  }

  for n, sample in out { expect (F64(sample) - expected[n]).abs() < 1e-5 }
}

test "sharp taps give their gains back at their own samples" {
  arrivals = [
    Arrival { delay: 0, voice: voices.sharp, gain: gain(0.5) },
    Arrival { delay: 2, voice: voices.sharp, gain: gain(-0.25) },
  ]

  response = click_response(Taps { rate: 8000, first_at: 3, arrivals, tail: [] })
  expect response[..6] == [0.0, 0.0, 0.0, 0.5, 0.0, -0.25]
  expect response[6..].all(sample => sample == 0.0)
}

test "every voice starts at once, and has faded by the end" {
  arrivals = [Arrival { delay: 0, voice: each(0..8), gain: gain(1.0) }]
  ceiling: bands.Ceiling? = each(none, 280, 1250)
  response =
    click_response(Taps { rate: each(8000, 384_000), first_at: 5, arrivals, tail: [], ceiling })
  expect response.find_where(sample => sample != 0.0) == 5
  peak = response.map(sample => sample.abs()).sorted_by(size => -size)[0]
  expect response.last_items(50).all(sample => sample.abs() < peak * 1e-4)
}
