import random
import ./biquads { silent_row }
import ./fixtures { every_band, gain_of, normal_gain, random_taps }
import ./padding { padded }
import ./taps { Arrival, Group, Tap }

// Delays reach past a block, so that a run can be before, inside, across and after a sound.
fn far_taps(edit rng: random.Rng) -> Taps {
  taps = random_taps(edit rng, 4, early_span: 300, every_band, tail_span: 2500, normal_gain)
  Taps { ..taps, first_at: rng.below(2500) }
}

// One multiplication for every tap and sample.
fn plain_filter(taps: Taps, sound: [F32]) -> List<F64> {
  var rows = List.filled(output_size(taps, sound.size), silent_row)
  for n, sample in sound {
    for arrival in taps.arrivals {
      rows[taps.first_at + arrival.delay + n][arrival.voice] += F64(arrival.gain.value() * sample)
    }

    for group in taps.tail {
      for tap in group.taps {
        sign = if tap.is_negative { -1.0 } else { 1.0 }
        rows[taps.first_at + tap.delay + n][3 + group.band] += sign
          * F64(group.gain.value() * sample)
      }
    }
  }

  var bank = voices.bank(taps.rate, taps.ceiling)
  bank.run(edit rows)
  rows.map(row => row.sum())
}

// Each piece gets a new player, and the least of the sound that will do.
fn played(taps: Taps, sound: [F32], piece_size: Size) -> List<F32> {
  size = output_size(taps, sound.size)
  var out = List.filled(size.round_up(piece_size), F32(9)), memory = mixer.at_rest
  for position in 0..size by piece_size {
    var player = Player.new(taps, position, memory)
    (from, to) = player.needs(piece_size)
    start = from.clamp(-strip_size, sound.size + strip_size)
    samples = padded(sound, start, to.clamp(start, sound.size + strip_size) - start)
    player.fill(Excerpt { start, samples }, edit out[position..position + piece_size])
    memory = player.memory()
  }

  out.truncate(size)
  out
}

test "it matches a plain filter, in pieces of any number of tiles" {
  sound_size = each(0, 1, 2047, 2048, 7000)
  piece_size = each(696, 2048, 20_000)
  var rng = random.new(sound_size + piece_size)
  taps = far_taps(edit rng)
  sound = List.filled_by(sound_size, _ => F32(rng.normal()))
  expected = plain_filter(taps, sound)
  for n, sample in played(taps, sound, piece_size) {
    expect (F64(sample) - expected[n]).abs() < 1e-5
  }
}

// A sample at a time, through a Bank, and rounding wherever the player has to.
fn rounded_filter(taps: Taps, sound: [F32]) -> List<F32> {
  var rows = List.filled_by(output_size(taps, sound.size), n => {
    var sums = [F32(0); lane_count]
    for one in taps.arrivals {
      sums[one.voice] += one.gain.value() * (sound.get(n - taps.first_at - one.delay) else 0.0)
    }

    for group in taps.tail {
      var sum = F32(0)
      for tap in group.taps {
        sample = sound.get(n - taps.first_at - tap.delay) else 0.0
        sum += if tap.is_negative { -sample } else { sample }
      }

      sums[3 + group.band] += group.gain.value() * sum
    }

    var row = silent_row
    for voice, sum in sums { row[voice] = F64(sum) }
    row
  })

  var bank = voices.bank(taps.rate, taps.ceiling)
  bank.run(edit rows)
  rows.map(row => F32(row.sum()))
}

test "it gives the very samples that a Bank does" (seed: u32, ceiling: bands.Ceiling?) {
  var rng = random.new(seed)
  var taps = Taps { ..far_taps(edit rng), first_at: rng.below(20), ceiling }

  // Taps of a group may share a sample, even within a voice's lead.
  crowd = List.filled_by(9, i => Tap { delay: i / 3, is_negative: rng.chance(0.3) })
  taps.tail.push(Group { band: rng.below(5), gain: gain_of(rng.normal()), taps: crowd })

  sound = List.filled_by(rng.below(600), _ => F32(rng.normal()))
  expect played(taps, sound, tile_size * (20 + rng.below(300))) == rounded_filter(taps, sound)
  expect click_response(taps) == rounded_filter(taps, [1.0])

  count = rng.below(4000)
  expect click_start(taps, count) == click_response(taps)[taps.first_at..].first_items(count)
}

test "sharp taps give their gains back at their own samples" {
  arrivals = [
    Arrival { delay: 0, voice: voices.sharp, gain: gain_of(0.5) },
    Arrival { delay: 2, voice: voices.sharp, gain: gain_of(-0.25) },
  ]

  response = click_response(Taps { rate: 8000, first_at: 3, arrivals, tail: [] })
  expect response[..6] == [0.0, 0.0, 0.0, 0.5, 0.0, -0.25]
  expect response[6..].all(sample => sample == 0.0)
}

test "every voice starts at once, and has faded by the end" {
  arrivals = [Arrival { delay: 0, voice: each(0..8), gain: gain_of(1.0) }]
  ceiling: bands.Ceiling? = each(none, 280, 1250)
  response =
    click_response(Taps { rate: each(8000, 384_000), first_at: 5, arrivals, tail: [], ceiling })
  expect response.find_where(sample => sample != 0.0) == 5
  peak = response.map(sample => sample.abs()).sorted_by(size => -size)[0]
  expect response.last_items(50).all(sample => sample.abs() < peak * 1e-4)
}
