// Cuts the tail into time windows, and scatters each band's taps over them. Gains come later.

import random
import ./bands { Band, PerBand, band_count }
import ./budget { Request }
import ./overlaps { Overlaps }
import ./taps { Tap }
import ./voices

// A range of frames after the first arrival.
pub data Window { start: Size, end: Size }

// The taps of one band in one window, in order. There's at least one.
pub data Cell { window: Window, band: Band, taps: List<Tap> }

const first_window_frames = 10

// A cell with less than this share of its band's energy (-60 dB) gets no taps.
const least_share = 1e-6

// Each window is a third longer than the last, since late echoes are weak and change slowly.
fn cut(frame_count: Size) -> List<Window> {
  var windows = List<Window>(), start: Size = 0, size = first_window_frames
  while start < frame_count {
    end = min(start + size, frame_count)
    windows.push(Window { start, end })
    start = end
    size += size / 3
  }

  windows
}

// Returns cells with at most `tap_count` taps in all, in order of time. `missing` has the energy in
// each frame that they have to supply, and `whole` has each band's energy in the whole response.
pub fn scatter(missing: [PerBand], whole: PerBand, tap_count: u16, table: Overlaps) -> List<Cell> {
  frame_size = bands.frame_size(table.rate)
  widths = table.between(voices.sharp, voices.sharp, 0)
  var places = List<(Window, Band)>(), requests = List<Request>()
  for window in cut(missing.size) {
    for band, energy in bands.total(missing[window.start..window.end]) {
      share = energy / whole[band]
      if share < least_share { continue }

      // The fourth root leaves some taps for the quiet end. A narrow band can't tell apart taps
      // that are close together, so it has room for fewer.
      weight = (1e6 * share.sqrt().sqrt()).to_int_clamped(1, 1 << 30)
      room = (widths[band] * F64((window.end - window.start) * frame_size)).ceil()
      places.push((window, band))
      requests.push(Request {
        weight: u32(weight),
        room: room.to_int_clamped(1, Int(tap_count) + 1),
      })
    }
  }

  var cells = List<Cell>()
  for i, count in budget.divide(tap_count, requests) {
    (window, band) = places[i]
    if count > 0 {
      cells.push(Cell { window, band, taps: place(missing, window, band, count, frame_size) })
    }
  }

  cells
}

// Taps of one gain follow the energy by their density. So this cuts the window into parts of equal
// energy, and puts a tap at random in each. A quiet gap stays quiet, and a late echo stays in
// place.
fn place(
  missing: [PerBand],
  window: Window,
  band: Band,
  count: Size,
  frame_size: Size,
) -> List<Tap> {
  // The seed doesn't depend on the design, so the same response always gets the same taps.
  var rng = random.stream(0, window.start * band_count + band)
  part = bands.total(missing[window.start..window.end])[band] / F64(count)
  var taps = List<Tap>(), frame = window.start, passed = 0.0
  for i in 0..count {
    target = (F64(i) + rng.float()) * part
    while frame + 1 < window.end and passed + missing[frame][band] <= target {
      passed += missing[frame][band]
      frame += 1
    }

    // Two taps on one sample could cancel, and the first arrival has its sample to itself.
    earliest = (taps.last()?.delay else 0) + 1
    delay = max(frame * frame_size + rng.below(frame_size), earliest)
    taps.push(Tap { delay, is_negative: rng.chance(0.5) })
  }

  taps
}
