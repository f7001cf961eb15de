// A signal's overlap with a tap of every voice at every sample. It takes the steps that make a
// table of overlaps, but by the folded filters, since it's done for every attempt.

import ./bands { Ceiling, PerBand, band_count, meter_sections }
import ./biquads { Row, lane_count, silent_row }
import ./crossover { Memory, Section, lead }
import ./mixer { Mixer, silent_tile, tile_size, tiles_per_flush, transposed }
import ./wav { Rate }

type Meter = [Section; meter_sections]

// Returns the overlaps by voice, at the first `count` samples, as a weighted sum over the bands.
// The signal has to go on for `bands.ring_size` samples past those.
pub fn with_voices(
  signal: [F64],
  count: Size,
  weights: PerBand,
  rate: Rate,
  ceiling: Ceiling?,
) -> List<List<F64>> {
  // A tile of silence on each side gives the filters their lead, whichever way they run.
  var padded = List.filled(signal.size.round_up(tile_size) + 2 * tile_size, 0.0)
  padded[tile_size..][..signal.size].copy_from(signal)

  meter = crossover.fold<meter_sections>(bands.filters(rate, meter_sections))
  var rows = meter_forward(meter, padded)
  rows.truncate(tile_size + signal.size)
  rows.grow_to(padded.size, silent_row)
  meter_backward(meter, rows, weights, edit padded)
  voices_backward(Mixer.new(rate, ceiling), padded, count)
}

simd fn meter_forward(meter: Meter, padded: [F64]) -> List<Row> {
  var rows = List<Row>(), memory = Memory<meter_sections> {}
  rows.reserve(padded.size)
  for number in 0..padded.size / tile_size - 1 {
    if number % tiles_per_flush == 0 { memory.flush() }
    source = padded[number * tile_size..][..tile_size + lead]
    for i in 0..tile_size {
      (now, soon) = (source[i], source[i + lead])
      rows.push(memory.step(meter, i, [0.0, 0.0, 0.0, now, soon, soon, soon, now]))
    }
  }

  rows
}

// This stands for metering the other side of the overlap. It leaves the first tile of `out` alone.
simd fn meter_backward(meter: Meter, rows: [Row], weights: PerBand, edit out: [F64]) {
  var memory = Memory<meter_sections> {}
  for number in reverse 1..rows.size / tile_size {
    if number % tiles_per_flush == 0 { memory.flush() }
    source = rows[number * tile_size - lead..][..lead + tile_size]
    var tile = silent_tile
    for i in reverse 0..tile_size {
      (now, soon) = (source[lead + i], source[i])
      tile[i] = memory.step(meter, i, [0.0, 0.0, 0.0, now[3], soon[4], soon[5], soon[6], now[7]])
    }

    by_lane = transposed(tile)
    var sums = silent_row
    for band in 0..band_count {
      for k in 0..tile_size {
        sums[k] += by_lane[crossover.lane_of(band)][k] * weights[band]
      }
    }

    out[number * tile_size..][..tile_size].copy_from(sums)
  }
}

simd fn voices_backward(voices: Mixer, padded: [F64], count: Size) -> List<List<F64>> {
  var by_voice = List.filled_by(lane_count, _ => List.filled(count.round_up(tile_size), 0.0))
  var memory = copy mixer.at_rest
  leads = List.filled_by(lane_count, voice => voices.lead(voice))
  for number in reverse 0..padded.size / tile_size - 1 {
    start = number * tile_size
    var tile = silent_tile
    for voice in 0..lane_count {
      source = padded[start + tile_size - leads[voice]..][..tile_size]
      for k in 0..tile_size { tile[voice][k] = source[tile_size - 1 - k] }
    }

    colored = voices.color(edit memory, tile, number)
    if start >= count { continue }
    for voice in 0..lane_count {
      edit target = by_voice[voice][start..start + tile_size]
      for k in 0..tile_size { target[k] = colored[voice][tile_size - 1 - k] }
    }
  }

  for edit overlaps in by_voice { overlaps.truncate(count) }
  by_voice
}
