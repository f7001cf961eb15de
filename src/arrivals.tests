import random

const rate = 16_000

fn chosen(response: [F32], limit: Size, span: Size = 1280) -> List<Arrival> {
  choose(response, bands.energies(response, rate), span, limit, Overlaps.new(rate))
    else panic("the first sample is in range")
}

const clicks: [(Int, F32)] = [(0, 0.05), (130, -0.5), (141, 0.3), (600, 0.1), (1100, -0.8)]

fn with_clicks(take response: List<F32>) -> List<F32> {
  for (at, height) in clicks { response[at] = height }
  response
}

test "the first arrival is the first sample within range of the peak" {
  expect find_first([0.0, 0.0005, -0.002, 1.0], 60.0) == 2
  expect find_first([0.0, 0.0005, -0.002, 1.0], 80.0) == 1
  expect find_first([0.0, 1.0, 1000.0], 60.0) == 1
  expect find_first([0.0, 0.5, -1.0, 1.0], 0.0) == 2
  expect find_first([0.0, -0.0], 60.0) is none
  expect find_first([], 60.0) is none
}

test "separate clicks are kept as they are, with a tap each" {
  arrivals = chosen(with_clicks(List.filled(2000, F32(0))), 50)
  expect arrivals.size == clicks.size
  for i, (at, height) in clicks {
    expect arrivals[i].delay == at and arrivals[i].voice == voices.sharp
    expect (arrivals[i].gain.value() - height).abs() < 0.0001
  }
}

test "with too few taps, the first and the strongest are kept" {
  response = with_clicks(List.filled(2000, F32(0)))
  expect chosen(response, 1).map(arrival => arrival.delay) == [0]
  expect chosen(response, 3).map(arrival => arrival.delay) == [0, 130, 1100]
}

test "a click near the end of the span is kept in its place, or left to the tail" {
  response = with_clicks(List.filled(2000, F32(0)))
  expect chosen(response, 3, span: 1100).map(arrival => arrival.delay) == [0, 130, 1100]
  expect chosen(response, 3, span: 940).map(arrival => arrival.delay) == [0, 130, 141]
}

test "clicks are found in a dense tail" {
  var rng = random.new(each(1, 2, 3))
  arrivals = chosen(with_clicks(List.filled_by(4000, _ => F32(0.005 * rng.normal()))), 5)
  for i, (at, height) in clicks {
    expect arrivals[i].delay == at and (arrivals[i].gain.value() - height).abs() < 0.03
  }
}

test "a pulse that has bent over a wall takes one muffled tap" {
  fade = -2.0 * pi * 1000.0 / F64(rate)
  arrivals = chosen(List.filled_by(1280, n => F32(0.1 * (fade * F64(n)).exp())), 50)
  expect arrivals.map(arrival => (arrival.delay, arrival.voice)) == [(0, 1)]
}
