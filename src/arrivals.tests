import random

const rate = 16_000

fn chosen(response: [F32], limit: Size, span: Size = 1280) -> List<Arrival> {
  choose(response, bands.energies(response, rate), span, limit, Overlaps.new(rate))
    else panic("the first sample is in range")
}

const clicks: [(Int, F32)] = [(0, 0.05), (130, -0.5), (141, 0.3), (600, 0.1), (1100, -0.8)]

fn with_clicks(take response: List<F32>) -> List<F32> {
  for (at, height) in clicks { response[at] = height }
  response
}

test "the first arrival is the first sample within range of the peak" {
  expect find_first([0.0, 0.0005, -0.002, 1.0], 60.0) == 2
  expect find_first([0.0, 0.0005, -0.002, 1.0], 80.0) == 1
  expect find_first([0.0, 1.0, 1000.0], 60.0) == 1
  expect find_first([0.0, 0.5, -1.0, 1.0], 0.0) == 2
  expect find_first([0.0, -0.0], 60.0) is none
  expect find_first([], 60.0) is none
}

test "separate clicks are kept as they are, with a tap each" {
  arrivals = chosen(with_clicks(List.filled(2000, F32(0))), 50)
  expect arrivals.size == clicks.size
  for i, (at, height) in clicks {
    expect arrivals[i].delay == at and arrivals[i].voice == voices.sharp
    expect (arrivals[i].gain.value() - height).abs() < 0.0001
  }
}

test "with too few taps, the first and the strongest are kept" {
  response = with_clicks(List.filled(2000, F32(0)))
  expect chosen(response, 1).map(arrival => arrival.delay) == [0]
  expect chosen(response, 3).map(arrival => arrival.delay) == [0, 130, 1100]
}

test "a click near the end of the span is kept in its place, or left to the tail" {
  response = with_clicks(List.filled(2000, F32(0)))
  expect chosen(response, 3, span: 1100).map(arrival => arrival.delay) == [0, 130, 1100]
  expect chosen(response, 3, span: 940).map(arrival => arrival.delay) == [0, 130, 141]
}

test "clicks are found in a dense tail" {
  var rng = random.new(each(1, 2, 3))
  arrivals = chosen(with_clicks(List.filled_by(4000, _ => F32(0.005 * rng.normal()))), 5)
  for i, (at, height) in clicks {
    expect arrivals[i].delay == at and (arrivals[i].gain.value() - height).abs() < 0.03
  }
}

test "a pulse that has bent over a wall takes one muffled tap" {
  fade = -2.0 * pi * 1000.0 / F64(rate)
  arrivals = chosen(List.filled_by(1280, n => F32(0.1 * (fade * F64(n)).exp())), 50)
  expect arrivals.map(arrival => (arrival.delay, arrival.voice)) == [(0, 1)]
}

fn check_against_plain(response: [F32], limit: Size, table: Overlaps) {
  weights = band_weights(bands.energies(response, table.rate), table)
  var ledger = Ledger.new(response, response.size, weights, table)
  first = ledger.best_first(F64(response[0])) else panic("the first sample is in range")
  var plain = Pursuit.new(response, response.size, weights, table)
  plain.subtract(0, first.voice, F64(first.gain.value()))
  expect pursue(edit ledger, first, limit) == plain.pick(limit)
}

test "the sketch changes no tap and no gain" (seed: u32, limit: u8, ceiling: bands.Ceiling?) {
  set_time_limit(120s)
  var rng = random.new(seed), last = 0.0
  kept = rng.float()
  response = List.filled_by(1 + rng.below(700), _ => {
    last = kept * last + rng.normal() * if rng.chance(0.02) { 1.0 } else { 0.02 }
    F32(last)
  })

  check_against_plain(response, limit % 50, Overlaps.new(8000, ceiling))
}

test "nor does it if many taps are all but equal, or a band is all but empty" {
  response = each(
    List.filled(1500, F32(0.25)),
    List.filled_by(1500, n => if n % 500 == 0 { F32(0.5) } else { 0.0 }),
    List.filled_by(1500, n => if n % 2 == 0 { F32(1e30) } else { -1e30 }),
    List.filled_by(400, n => F32((-(F64(n - 200) / 30.0).powi(2)).exp())),
  )

  check_against_plain(response, 30, Overlaps.new(8000))
}

test "the sketch leaves only the strongest click to be worked out" {
  response = with_clicks(List.filled(1280, F32(0)))
  table = Overlaps.new(rate)
  ledger = Ledger.new(response, 1280, band_weights(bands.energies(response, rate), table), table)
  var rough = Sketch.new(ledger.unexplained, ledger.inverse_norms, ledger.weights, table)
  rough.subtract(1100, voices.sharp, -0.8, table)
  var contenders = List<(Int, Int)>()
  rough.each_contender((delay, voice) => contenders.push((delay, voice)))
  expect contenders == [(130, voices.sharp)]
}

// The plain search, which keeps every overlap up to date and looks at them all.
type Pursuit {
  // By a tap's voice, its overlap with each voice from `reach` samples before it to as many after.
  overlaps: List<List<Row>>,
  reach: Size,

  // One over each voice's overlap with itself.
  inverse_norms: Row,

  // By delay, the overlap of what's still unexplained with each voice.
  unexplained: List<Row>,
}

fn Pursuit.new(response: [F32], span: Size, weights: PerBand, table: Overlaps) -> Pursuit {
  reach = table.reach
  overlaps = List.filled_by(lane_count, a => List.filled_by(2 * reach, at => {
    var row = silent_row
    for b in 0..lane_count { row[b] = weigh(table.between(a, b, at - reach), weights) }
    row
  }))

  var inverse_norms = silent_row
  for voice in 0..lane_count { inverse_norms[voice] = 1.0 / overlaps[voice][reach][voice] }

  by_voice = Ledger.new(response, span, weights, table).unexplained
  unexplained = List.filled_by(by_voice[0].size, delay => {
    var row = silent_row
    for voice in 0..lane_count { row[voice] = by_voice[voice][delay] }
    row
  })

  Pursuit { overlaps, reach, inverse_norms, unexplained }
}

fn Pursuit.pick(edit self, limit: Size) -> List<Pick> {
  var picks = List<Pick>()
  for _ in 0..steps_per_tap * limit {
    (delay, voice, best) = strongest(@unexplained, @inverse_norms)
    may_add = picks.size < limit and best > least_for_new_tap

    // Mending an old tap's gain is preferred, since a new tap would often only make up for it.
    worth_mending = if may_add { best / 8.0 } else { least_for_new_gain }
    var at = picks.size
    if picks.find_max_by(pick => @explained_by(pick)) is some(worst)
        and @explained_by(picks[worst]) > worth_mending {
      at = worst
    } else if may_add {
      picks.push(Pick { delay, voice })
    } else {
      break
    }

    edit pick = picks[at]
    change = @unexplained[pick.delay][pick.voice] * @inverse_norms[pick.voice]
    pick.gain += change
    @subtract(pick.delay, pick.voice, change)
  }

  // Later taps can leave an earlier one with nothing to do.
  picks.retain(
    pick => pick.gain * pick.gain > least_for_new_tap / 10.0 * @inverse_norms[pick.voice]
  )
  picks
}

// The energy that the best change to this tap's gain would explain.
fn Pursuit.explained_by(self, pick: Pick) -> F64 {
  overlap = @unexplained[pick.delay][pick.voice]
  overlap * overlap * @inverse_norms[pick.voice]
}

fn Pursuit.subtract(edit self, delay: Delay, voice: Voice, gain: F64) {
  start = max(delay - @reach, 0)
  end = min(delay + @reach, @unexplained.size)
  shift = @reach - delay
  subtract_rows(edit @unexplained[start..end], @overlaps[voice][start + shift..end + shift], gain)
}

fn subtract_rows(edit rows: [Row], others: [Row], gain: F64) {
  require rows.size == others.size

  for i, edit row in rows {
    for k in 0..lane_count { row[k] -= gain * others[i][k] }
  }
}

// Returns the tap after the first sample that would explain the most, and how much.
fn strongest(unexplained: [Row], inverse_norms: Row) -> (Delay, Voice, F64) {
  var peaks = silent_row, delays = [0; lane_count]
  for delay in 1..unexplained.size {
    for k in 0..lane_count {
      square = unexplained[delay][k] * unexplained[delay][k]
      delays[k] = if square > peaks[k] { delay } else { delays[k] }
      peaks[k] = if square > peaks[k] { square } else { peaks[k] }
    }
  }

  var best: Voice = 0
  for voice in 1..lane_count {
    if peaks[voice] * inverse_norms[voice] > peaks[best] * inverse_norms[best] { best = voice }
  }

  (delays[best], best, peaks[best] * inverse_norms[best])
}
