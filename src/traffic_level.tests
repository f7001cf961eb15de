import math { tau }
import random
import ./bands
import ./fixtures { gain_of, random_taps }
import ./plain_traffic { kernel }
import ./player
import ./taps { Arrival }
import ./traffic_weights { lower_edge }
import ./voices
import ./wav { max_samples }

fn level(taps: Taps) -> F64 { level_of_taps(taps) else panic("it isn't silent") }

// Each pair is a delay and a gain.
fn sharp_taps(rate: Rate, pairs: [(Int, F64)]) -> Taps {
  arrivals =
    pairs.map(((delay, value)) => Arrival { delay, voice: voices.sharp, gain: gain_of(value) })
  Taps { rate, first_at: 0, arrivals, tail: [] }
}

// Every gain is from one to two times the scale.
fn scaled_taps(
  seed: Int,
  rate: Rate,
  ceiling: bands.Ceiling?,
  span: Size,
  scale: F64 = 1.0,
) -> Taps {
  var rng = random.new(seed)
  arrival_count = 1 + rng.below(4)
  tail_bands: List<bands.Band> = List.filled_by(rng.below(4), _ => rng.below(5))
  taps = random_taps(edit rng, arrival_count, span, tail_bands, span, (edit draws) => {
    scale * (1.0 + 0.9 * draws.float())
  })

  Taps { ..taps, rate, first_at: rng.below(9), ceiling }
}

// The level of what the player really makes of a click.
fn plain_level(taps: Taps) -> F64 { plain_traffic.level(player.click_response(taps), taps.rate) }

test "it's the level of a click that the player plays" (seed: u32, ceiling: bands.Ceiling?) {
  set_time_limit(120s)
  taps = scaled_taps(seed, 8000 + Int(seed) % 4000, ceiling, 400)
  expect (level(taps) - plain_level(taps)).abs() < 0.0001
}

test "so it is for each voice alone" {
  arrivals = [Arrival { delay: 0, voice: each(0..8), gain: gain_of(1.0) }]
  ceiling: bands.Ceiling? = each(none, 280)
  taps = Taps { rate: each(8000, 48_000), first_at: 0, arrivals, tail: [], ceiling }
  expect (level(taps) - plain_level(taps)).abs() < 0.0001
}

// At 8 kHz, the top band and 51% of the next are silent.
expect level(sharp_taps(48_000, [(0, 1.0)])).to_fixed(4) == "0.1597"
expect level(sharp_taps(8000, [(0, 1.0)])).to_fixed(4) == "0.0383"

test "taps twice as strong are 6.02 dB louder, from the faintest gains to the loudest" (seed: u32) {
  exponent = each(-126, -1, 127)
  scaled = level(scaled_taps(seed, 8000, none, 50, F64(1).ldexp(exponent)))
  expect (scaled - level(scaled_taps(seed, 8000, none, 50)) - 6.0206 * F64(exponent)).abs() < 0.0001
}

test "taps that cancel have no level, and take nothing from the faintest that's left" {
  canceling = [(0, 1e30), (0, 1e30), (0, -2e30)]
  expect level_of_taps(sharp_taps(8000, canceling)) is none
  expect level(sharp_taps(8000, canceling + [(0, 2e-38)])) == level(sharp_taps(8000, [(0, 2e-38)]))
}

// The eighth difference has the power gain (2 sin(pi f / rate))^16, which gives this level. That's
// 230 dB under its energy. Some 50 dB further down, the rounding of 64-bit floats reaches 0.01 dB.
test "highs that are far louder than the bands don't leak into them" {
  binomials = [1, -8, 28, -56, 70, -56, 28, -8, 1]
  taps = sharp_taps(384_000, List.filled_by(9, i => (i, F64(binomials[i]))))
  expect level(taps).to_fixed(3) == "-189.155"
}

test "sharp taps have their exact level however far apart they are" {
  set_time_limit(120s)
  stretch = 8 * 8000
  delays: List<Int> =
    each([0, stretch - 1, stretch, 2 * stretch - 1, 2 * stretch], [0, max_samples])
  var power = 0.0
  for a in delays {
    for b in delays { power += kernel(a - b, 8000) }
  }

  exact = 10.0 * power.log10()
  expect (level(sharp_taps(8000, delays.map(delay => (delay, 1.0)))) - exact).abs() < 1e-6
}

// The echoes all but keep time with 177.8 Hz, which is a band's edge, and the low voices are steep
// there. Without `far_integral`, the two levels would be 0.002 dB apart.
test "echoes in other voices have the same level in short stretches as in one" {
  set_time_limit(120s)
  unit = gain_of(1.0)
  arrivals = List.filled_by(12, i => {
    delay =
      (F64(60 * i) * 8000.0 / (lower_edge(3) + 0.15)).round().to_int() else panic("it's small")
    Arrival { delay, voice: if i < 8 { 3 } else { 4 }, gain: unit }
  })

  taps = Taps { rate: 8000, first_at: 0, arrivals, tail: [] }
  cut = level_of_taps(taps, stretch_seconds: 1) else panic("it isn't silent")
  expect (cut - level(taps)).abs() < 0.0002
}

fn sampled_level(samples: [F32], rate: Rate) -> F64 {
  level_of_samples(samples, rate) else panic("it isn't silent")
}

test "a whole response has the level of the closed form" (seed: u32, rate: Rate) {
  set_time_limit(120s)
  var rng = random.new(seed)
  (offset, chance) = ([0.0, 10.0][rng.below(2)], [0.01, 1.0][rng.below(2)])
  body = List.filled_by(rng.below(2000), _ => {
    F32(offset + if rng.chance(chance) { rng.normal() } else { 0.0 })
  })

  response = List.filled(rng.below(3), F32(0)) + [1.0] + body + List.filled(rng.below(3), F32(0))
  expect (sampled_level(response, rate) - plain_traffic.level(response, rate)).abs() < 0.0001
}

test "so does a tone on a band's edge, or just beside it" {
  set_time_limit(120s)
  hertz = lower_edge(each(0, 3, 18)) + each(0.0, -0.4, 1.0, -20.0, 20.0)
  tone = List.filled_by(4000, n => F32((tau * hertz * F64(n) / 12_000.0).cos()))
  expect (sampled_level(tone, 12_000) - plain_traffic.level(tone, 12_000)).abs() < 0.0002
}

test "a response of clicks has their level as taps, however strong and far apart they are" {
  set_time_limit(120s)
  (height, gap) = (F64(1).ldexp(each(-126, 127)), each(1, 100_000))
  var response = List.filled(gap + 1, F32(0))
  (response[0], response[gap]) = (F32(height), F32(-height))
  taps = sharp_taps(8000, [(0, height), (gap, -height)])
  expect (sampled_level(response, 8000) - level(taps)).abs() < 1e-6
}

expect sampled_level([1.0, -8.0, 28.0, -56.0, 70.0, -56.0, 28.0, -8.0, 1.0], 384_000).to_fixed(3)
  == "-189.155"

expect [0.0, F32.infinity()].all(sample => level_of_samples([sample], 8000) is none)

fn is_level_by_click(taps: Taps) -> Bool {
  by_click = level_by_click(taps, player.click_response(taps)) else return false
  (by_click - level(taps)).abs() < 0.0001
}

test "a click gives the taps' level, from the faintest gains to the loudest" (
  seed: u32,
  rate: Rate,
  ceiling: bands.Ceiling?,
) {
  set_time_limit(120s)
  expect is_level_by_click(scaled_taps(seed, rate, ceiling, 400, F64(1).ldexp(each(-126, 0, 127))))
}

test "so it does if the click overflows" {
  expect is_level_by_click(sharp_taps(8000, [(0, 3e38), (0, 3e38)]))
}

test "so it does for taps that all but cancel in the bands, in any voice" {
  set_time_limit(120s)
  (order, voice) = (each(1, 2, 4, 8), each(0..8))
  var arrivals = List<Arrival>(), binomial = 1
  for i in 0..=order {
    arrivals.push(Arrival { delay: i, voice, gain: gain_of(F64(binomial)) })
    binomial = -binomial * (order - i) / (i + 1)
  }

  expect is_level_by_click(Taps { rate: each(8000, 384_000), first_at: 0, arrivals, tail: [] })
}
