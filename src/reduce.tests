import random
import ./biquads
import ./decibels { Decibels }
import ./fixtures { fading_noise, gain_of, street }
import ./houses { File, House }
import ./plain_traffic
import ./ranking
import ./taps { Arrival, Gain }

const usual = Settings { budget: 400, tolerance: 1, early: 80ms, onset_db: 60 }

fn reduced(samples: [F32], rate: wav.Rate, settings: Settings = usual) -> Reduced {
  response = Sound { rate, samples, encoding: :float32 }
  var reduction = Reduction.new(response, settings, Overlaps.new(rate))
  while reduction.next_table() is some(key) {
    reduction.advance(response, Overlaps.new(key.rate, key.ceiling))
  }

  reduction.best
}

test "a street is fit, and keeps its first arrival and its reflections" {
  rate: wav.Rate = each(8000, 22_050)
  result = reduced(street(1, rate), rate)

  // The arrivals are a compromise among the bands, so they can leave one slightly too loud.
  expect result.verdict.band_deviations.all(deviation => deviation.abs() <= 0.1)
  expect tap_count(result.taps) <= 400

  played = player.click_response(result.taps)
  expect played[..123].all(sample => sample == 0.0)
  expect (played[123] - 0.125).abs() < 1e-5
  expect (played[123 + rate / 100] + 0.5).abs() < 0.03
  expect (played[123 + rate / 25] - 0.3).abs() < 0.03
}

test "a weaker response gets the same taps, weaker by as much" {
  response = street(2, 8000)
  factor: F32 = each(0.5, 1.0 / 1024.0, 65_536.0)
  played = player.click_response(reduced(response, 8000).taps)
  scaled = reduced(response.map(sample => factor * sample), 8000)
  expect player.click_response(scaled.taps) == played.map(sample => factor * sample)
}

test "so does any short one, fit or not" (numbers: List<i16>, budget: u8, doublings: i8) {
  set_time_limit(120s)
  response = [F32(1000)] + numbers.map(number => F32(number))
  factor = F32(F64(1).ldexp(Int(doublings) / 3))
  settings = Settings { ..usual, budget: Int(budget) + 1 }
  plain = reduced(response, 8000, settings)
  scaled = reduced(response.map(sample => factor * sample), 8000, settings)
  expect scaled.verdict == plain.verdict

  var expected = copy plain.taps
  for edit arrival in expected.arrivals { arrival.gain = times(arrival.gain, factor) }
  for edit group in expected.tail { group.gain = times(group.gain, factor) }
  expect scaled.taps == expected
}

fn times(gain: Gain, factor: F32) -> Gain { gain_of(F64(gain.value()) * F64(factor)) }

test "too few taps get a response flagged" {
  expect not reduced(street(3, 8000), 8000, Settings { ..usual, budget: 2 }).verdict.is_fit()
}

test "energy that's passed over before the first arrival still counts" {
  var response = fading_noise(4, 8000, [0.02; 5], [100.0; 5])
  response.push(1.0)
  result = reduced(response, 8000, Settings { ..usual, budget: 1, onset_db: 6 })
  expect result.taps.first_at == 8000 and not result.verdict.is_fit()
}

// How much louder than the response the taps are in each band, from that sample on.
fn late_deviations(response: [F32], taps: Taps, start: Size) -> List<F64> {
  original = bands.energies(response[start..], taps.rate)
  click = player.click_response(taps)
  played = bands.energies(click[min(start, click.size)..], taps.rate)
  List.filled_by(bands.band_count, band => decibels.of_ratio(played[band] / original[band]))
}

// Each sample keeps this share of the one before it.
fn muffled(take samples: List<F32>, kept: F32) -> List<F32> {
  for i in 1..samples.size { samples[i] += kept * samples[i - 1] }
  samples
}

test "a late echo doesn't pay for arrivals that are slightly too loud" {
  var clicks = List.filled(24_000, F32(0))
  for i, at in [100, 131, 920, 1590, 2400, 3450, 20_000] {
    clicks[at] = [F32(1), 0.5, 0.45, -0.3, 0.25, 0.15, 0.03][i]
  }

  response = muffled(clicks, 0.073)
  result = reduced(response, 48_000, Settings { ..usual, budget: 500 })
  expect result.verdict.is_fit()
  for off in late_deviations(response, result.taps, 19_000) { expect off.abs() < 3.0 }
}

test "a late echo isn't given the energy that's passed over before the first arrival" {
  var response = List.filled(5001, F32(0))
  (response[10], response[300], response[5000]) = (0.6, 1.0, 0.02)
  result = reduced(response, 8000, Settings { ..usual, onset_db: 3 })
  for off in late_deviations(response, result.taps, 4000) { expect off.abs() < 3.0 }
  expect not result.verdict.is_fit()
}

test "a late echo keeps its strength in each band, however well the arrivals are fitted" {
  set_time_limit(120s)
  var rng = random.new(each(0..100))
  var clicks = List.filled(8000, F32(0))
  for _ in 0..rng.below(13) { clicks[rng.below(600)] = F32(1.2 * rng.float() - 0.6) }
  clicks[rng.below(100)] = 1.0
  echo_at = 2400 + rng.below(4800)
  clicks[echo_at] = F32(F64(10).pow(-0.5 - rng.float()))

  response = muffled(clicks, F32(0.8 * rng.float()))
  settings = Settings { ..usual, budget: 100 + rng.below(400), onset_db: [3, 60][rng.below(2)] }
  result = reduced(response, 8000, settings)

  // If strong arrivals are passed over, it may be flagged, and then nobody hears it.
  if settings.onset_db == 3 and not result.verdict.is_fit() { return }
  expect result.verdict.is_fit()
  for off in late_deviations(response, result.taps, echo_at - 160) { expect off.abs() < 3.0 }
}

test "a response with no usable first arrival is refused" {
  expect reduced([], 8000) fails :silent
  expect reduced([0.0, 0.0], 8000) fails :silent
  expect reduced([1e-44], 8000) fails :out_of_range
}

test "at the ends of the float range, it's flagged if it isn't right" {
  height: F32 = each(1e-37, 3e38)
  response = [height, height, -height, height]
  result = reduced(response, 8000)
  played = bands.energies(player.click_response(result.taps), 8000)
  for band, energy in bands.energies(response, 8000) {
    expect not result.verdict.is_fit() or 0.79 < played[band] / energy < 1.26
  }
}

test "the rules hold for any short response" (numbers: List<i16>, budget: u8, early_ms: u8) {
  set_time_limit(120s)
  samples = numbers.map(number => F32(number) / 32_768.0)
  peak = numbers.map(number => Int(number).abs()).max() else 0
  if peak == 0 { return }
  early = Duration.from_ms(Int(early_ms) + 1)
  settings = Settings { ..usual, budget: Int(budget) + 1, early }
  result = reduced(samples, 8000, settings)
  expect tap_count(result.taps) <= settings.budget

  first = numbers.find_where(number => 1000 * Int(number).abs() >= peak) else panic("the peak is")
  played = player.click_response(result.taps)
  expect played.find_where(sample => sample != 0.0) == first
  expect (played[first] / samples[first] - 1.0).abs() < 1e-4

  original = bands.energies(samples, 8000)
  measured = bands.energies(played, 8000)
  ratios = List.filled_by(bands.band_count, band => measured[band] / original[band])
  traffic = result.verdict.traffic else panic("it's always measured")
  off = plain_traffic.level(played, 8000) - plain_traffic.level(samples, 8000)
  expect (F64(traffic.units) / 100.0 - off).abs() < 0.0051
  expect result.verdict.is_fit()
    == (ratios.all(ratio => 0.794328 <= ratio <= 1.258926) and traffic.abs() <= 1)
}

test "a simulation that stops at 800 Hz is fit, under a ceiling" {
  var rows = street(5, 16_000).map(sample => [F64(sample); biquads.lane_count])
  var cut = biquads.Bank.new([biquads.butterworth(:low, 800, 16_000, 4)])
  cut.run(edit rows)
  result = reduced(rows.map(row => F32(row[0])), 16_000)
  expect result.verdict.is_fit() and result.taps.ceiling is not none
  expect reduced(street(5, 16_000), 16_000).taps.ceiling is none
}

// Every attempt's bands are measured in full, as soon as it's made. Its traffic never is.
fn plain_reduced(response: Sound, settings: Settings) -> Reduced {
  target = Target.new(response, settings)
  whole = bands.energies(response.samples, response.rate)
  var attempts = List<Reduced>()
  for number in 0..=ceilings.size {
    table = Overlaps.new(response.rate, if number == 0 { none } else { ceilings[number - 1] })
    taps = target.attempt(response.samples[target.first_at..], table)
    played = bands.energies(player.click_response(taps), response.rate)
    band_deviations = verdict.deviations_by_band(whole, played)
    in_bands = verdict.Verdict { tolerance: settings.tolerance, band_deviations, traffic: none }
    attempts.push(Reduced { taps, verdict: in_bands })
    if in_bands.is_fit() { break }
  }

  attempts.min_by(one => one.verdict.largest_deviation()) else panic("it has made an attempt")
}

test "putting off the verdict on a loud attempt doesn't change which one is kept" {
  set_time_limit(120s)
  var rows = street(6, 8000)[..3000].map(sample => [F64(sample); biquads.lane_count])
  var cut = biquads.Bank.new([biquads.butterworth(:low, each(300, 800), 8000, 6)])
  cut.run(edit rows)
  samples = rows.map(row => F32(row[0]))
  settings = Settings { ..usual, budget: 60, tolerance: each(0.01, 3) }
  var kept = reduced(samples, 8000, settings)
  kept.verdict.traffic = none
  expect kept == plain_reduced(Sound { rate: 8000, samples, encoding: :float32 }, settings)
}

test "an attempt is only put off if it would be unfit, and by as much as it's said to be" {
  set_time_limit(120s)
  response = Sound {
    rate: 8000,
    samples: street(each(7, 8), 8000)[..each(300, 3000)],
    encoding: :float32,
  }

  var target = Target.new(response, Settings { ..usual, budget: 20 })
  var taps = target.attempt(response.samples[target.first_at..], Overlaps.new(8000))
  for edit group in taps.tail { group.gain = times(group.gain, 2.0) }
  off = target.judge(taps, proof_only(response)).verdict.largest_band_deviation()

  var put_off = 0
  for hundredths in 1..=off.units + 100 by 10 {
    target.settings.tolerance = Decibels.units(hundredths)
    excess = target.early_excess(taps) else continue
    expect target.settings.tolerance < excess <= off
    put_off += 1
  }

  expect put_off > 0
}

test "a later attempt refuses any response but the one that was measured" {
  response = Sound { rate: 8000, samples: street(3, 8000), encoding: :float32 }
  var reduction = Reduction.new(response, Settings { ..usual, budget: 2 }, Overlaps.new(8000))
  key = reduction.next_table() else panic("two taps are too few")
  table = Overlaps.new(key.rate, key.ceiling)
  others = [
    Sound { ..response, rate: 9000 },
    Sound { ..response, samples: [] },
    Sound { ..response, samples: response.samples + [0.0] },
    Sound { ..response, samples: response.samples.map(sample => -sample) },
  ]

  for other in others { expect reduction.advance(other, table) fails :changed }
  expect reduction.advance(response, table) succeeds
}

test "taps that don't sound the first arrival at its height are refused" {
  response = Sound { rate: 8000, samples: [0.0, 0.5], encoding: :float32 }
  var taps = reduced(response.samples, 8000).taps

  // A second tap on that sample silences it, turns it over, or changes it slightly.
  gain = gain_of(each(-0.5, -1.0, 0.0001, -0.0001))
  taps.arrivals.push(Arrival { ..taps.arrivals[0], gain })
  expect Target.new(response, usual).judge(taps, proof_only(response)) fails :inaudible
}

test "every voice can sound a first arrival of any height, so none is refused for that" {
  set_time_limit(120s)
  table = Overlaps.new(each(8000, 48_000), each(none, 3550, 280))
  for height in [F32(1.2e-38), -0.3, 3.4e38] {
    response = Sound { rate: table.rate, samples: [0.0, height], encoding: :float32 }
    target = Target.new(response, usual)
    for voice, first_sample in table.first_samples {
      gain = Gain.nearest(F64(height) / first_sample) else continue
      first = Arrival { delay: 0, voice, gain }
      taps = Taps {
        rate: table.rate,
        first_at: 1,
        arrivals: [first],
        tail: [],
        ceiling: table.ceiling,
      }

      expect target.judge(taps, proof_only(response)) succeeds
    }
  }
}

// A few echoes, which may be bunched, muffled or lifted by an offset.
fn uneven_response(edit rng: random.Rng) -> List<F32> {
  var clicks = List.filled(400, F32(0))
  clicks[rng.below(10)] = 0.05
  (start, spread) = (10 + rng.below(150), [8, 200][rng.below(2)])
  for _ in 0..1 + rng.below(4) {
    clicks[start + rng.below(spread)] = F32(0.4 * rng.float() - 0.1)
  }

  offset = F32([0.0, 0.002][rng.below(2)])
  muffled(clicks, F32([0.0, 0.5, 0.95][rng.below(3)])).map(sample => sample + offset)
}

// The designs are scaled to be within about a decibel, so that an error in a level can swap them.
test "designs that aren't too close to call rank as their whole responses do" (seed: u32) {
  set_time_limit(120s)
  var rng = random.new(seed)
  settings = Settings { ..usual, early: 1ms, tolerance: 3 }
  var loudness = [0.0; 3], street_houses = List<House>()
  for number in 0..1 + rng.below(2) {
    var files = List<File>(), levels = List<F64>()
    for _ in loudness {
      shape = uneven_response(edit rng)
      levels.push(rng.float())
      gain = F32(F64(10).pow((levels[files.size] - plain_traffic.level(shape, 8000)) / 20.0))
      files.push(:found("a.taps", reduced(shape.map(sample => gain * sample), 8000, settings)))
    }

    house = House.new("{number}", files, settings.tolerance)
    if house.is_ranked() {
      for design, level in levels { loudness[design] += level }
    }

    street_houses.push(house)
  }

  standings = ranking.rank(street_houses, loudness.size, 5)
  for place, better in standings {
    for worse in standings[place + 1..] {
      expect better.is_close_to(worse) or loudness[better.design] < loudness[worse.design]
    }
  }
}

test "the traffic deviation is measured truly, and doesn't change which taps are kept" (seed: u32) {
  set_time_limit(120s)
  var rng = random.new(seed)
  response = uneven_response(edit rng)

  // With so narrow a range, part of the response may come before the first arrival.
  settings = Settings { ..usual, early: 1ms, tolerance: 0.3, onset_db: [3, 60][rng.below(2)] }
  var kept = reduced(response, 8000, settings)
  level = traffic_level.level_of_taps(kept.taps) else panic("it isn't silent")
  traffic = kept.verdict.traffic.take() else panic("it's always measured")
  expect (F64(traffic.units) / 100.0 - (level - plain_traffic.level(response, 8000))).abs() < 0.0051
  expect kept
    == plain_reduced(Sound { rate: 8000, samples: response, encoding: :float32 }, settings)
}
