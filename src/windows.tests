const rate = 8000

fn scattered(missing: [PerBand], tap_count: u16) -> List<Cell> {
  scatter(missing, bands.total(missing), tap_count, Overlaps.new(rate))
}

// It fades by 60 dB in a second.
fn fading() -> List<PerBand> {
  List.filled_by(1000, ms => [(-0.0138 * F64(ms)).exp(); band_count])
}

test "the windows cover every frame once" (frame_count: u16) {
  var reached = 0
  for window in cut(frame_count) {
    expect window.start == reached and window.end > window.start
    reached = window.end
  }

  expect reached == frame_count
}

test "the budget is spent, on samples after the first arrival" {
  tap_count: u16 = each(0, 1, 37, 400)
  cells = scattered(fading(), tap_count)
  expect cells.sum(cell => cell.taps.size) == tap_count
  for cell in cells {
    expect cell.taps[0].delay >= max(1, 8 * cell.window.start)
    for i in 1..cell.taps.size { expect cell.taps[i - 1].delay < cell.taps[i].delay }
  }
}

test "strong windows get more taps, and about half of all are negative" {
  cells = scattered(fading(), 400)
  top = cells.filter(cell => cell.band == 4)
  expect top[0].taps.size > 3 * top[top.size - 1].taps.size
  expect 170 < cells.sum(cell => cell.taps.count(tap => tap.is_negative)) < 230
}

test "a lone late echo gets its taps where it is" {
  missing = List.filled_by(1000, ms => [if 700 <= ms < 705 { 1.0 } else { 0.0 }; band_count])
  cells = scattered(missing, 20)
  expect cells.size == band_count
  for cell in cells { expect cell.taps.all(tap => 8 * 700 <= tap.delay < 8 * 706) }
}

test "a narrow band's taps are kept apart" {
  for cell in scattered(fading(), 5000).filter(cell => cell.band == 0) {
    for i in 1..cell.taps.size { expect cell.taps[i].delay - cell.taps[i - 1].delay >= 24 }
  }
}
