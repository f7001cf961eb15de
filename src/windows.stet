// Cuts the tail into time windows, and scatters each band's taps over them. Gains come later.

import random
import ./bands { Band, PerBand, band_count }
import ./budget { Request }
import ./overlaps { Overlaps }
import ./taps { Tap }
import ./voices

// A range of frames after the first arrival.
pub data Window { start: Size, end: Size }

// The taps of one band in one window, in order. There's at least one.
pub data Cell { window: Window, band: Band, taps: List<Tap> }

const first_window_frames = 10

// A cell with less than this share of its band's energy (-60 dB) gets no taps.
pub const least_share = 1e-6

// Each window is a third longer than the last, since late echoes are weak and change slowly.
pub fn cut(frame_count: Size) -> List<Window> {
  var windows = List<Window>(), start: Size = 0, size = first_window_frames
  while start < frame_count {
    end = min(start + size, frame_count)
    windows.push(Window { start, end })
    start = end
    size += size / 3
  }

  windows
}

// Returns cells with at most `tap_count` taps in all, in order of time. `missing` has the energy in
// each frame that they have to supply, and `whole` has each band's energy in the whole response.
pub fn scatter(missing: [PerBand], whole: PerBand, tap_count: u16, table: Overlaps) -> List<Cell> {
  claim result.sum(cell => cell.taps.size) <= tap_count

  var shortfalls = List<Shortfall>()
  for window in cut(missing.size) {
    for band, width in table.between(voices.sharp, voices.sharp, 0) {
      shares = missing[window.start..window.end].map(frame => frame[band] / whole[band])
      spacing = (1.0 / width).to_int() else panic("every band has some width")

      // Arrivals that overflow a float leave nothing to fit, and the verdict will flag them.
      if least_share <= shares.sum() < F64.infinity() {
        shortfalls.push(Shortfall { window, band, shares, spacing })
      }
    }
  }

  frame_size = bands.frame_size(table.rate)
  counts = budget.divide(tap_count, shortfalls.map(shortfall => shortfall.request(frame_size)))
  var cells = List<Cell>()
  for i, shortfall in shortfalls {
    invariant cells.sum(cell => cell.taps.size) == counts[..i].sum()

    if counts[i] > 0 {
      cells.push(Cell {
        window: shortfall.window,
        band: shortfall.band,
        taps: shortfall.place(counts[i], frame_size),
      })
    }
  }

  cells
}

// What one band lacks in one window.
type Shortfall {
  window: Window,
  band: Band,
  shares: List<F64>,  // The part of the band's whole energy that's missing from each frame.

  // A band blurs taps that are fewer samples apart than this, so that they'd merge or cancel.
  spacing: Int,
}

fn Shortfall.request(self, frame_size: Size) -> Request {
  // The fourth root leaves some taps for the quiet end.
  share = @shares.sum()
  weight = (1e6 * share.sqrt().sqrt()).to_int_clamped(1, 1 << 30)

  // This is all of the frames if the energy is even, and just a few if it's one short echo.
  busy_frames = share * share / @shares.sum(part => part * part)
  room = (busy_frames * F64(frame_size) / F64(@spacing)).ceil().to_int()
    else panic("the shares are finite")
  Request { weight: u32(weight), room }
}

// Taps of one gain follow the energy by their density. So this cuts the window into parts of equal
// energy, and puts a tap at random in each. A quiet gap stays quiet, and a late echo stays in
// place.
fn Shortfall.place(self, count: Size, frame_size: Size) -> List<Tap> {
  claim result.size == count

  // The seed doesn't depend on the design, so the same response always gets the same taps.
  var rng = random.stream(0, @window.start * band_count + @band)
  part = @shares.sum() / F64(count)
  var taps = List<Tap>(), frame = 0, passed = 0.0
  var earliest = 1  // The first arrival has its sample to itself.
  for i in 0..count {
    target = (F64(i) + rng.float()) * part
    while frame + 1 < @shares.size and passed + @shares[frame] <= target {
      passed += @shares[frame]
      frame += 1
    }

    delay = max((@window.start + frame) * frame_size + rng.below(frame_size), earliest)
    taps.push(Tap { delay, is_negative: rng.chance(0.5) })
    earliest = delay + @spacing
  }

  taps
}
