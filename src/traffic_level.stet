// How loud traffic is through a whole response, or through a design's taps, in dB(A).
//
// A level is a click's power gain, integrated over each third octave and then weighted by
// traffic_weights.stet. There are three ways to get one:
//
// - `level_of_samples` is for a whole response. fourier.stet transforms the samples into bins, and
//   density.stet integrates between any two frequencies, wherever they fall among those.
// - `level_of_taps` is for `compare`, which only has the taps. clicks.stet integrates their power,
//   at the frequencies that spectra.stet picks. It plays nothing, since the player's 32-bit samples
//   would overflow for the loudest taps, and round the faintest away.
// - `level_by_click` is for `reduce`, which has already played a click through the taps. It takes
//   the first way if those samples can be trusted, since that's far quicker, and else the second.

import ./clicks { Click }
import ./decibels
import ./density { Density }
import ./pulses { merged_pulses }
import ./taps { Taps }
import ./traffic_weights { Level, top_edge, weighted }
import ./wav { Rate }

// Returns none if they're silent in every third octave, or aren't finite.
pub fn level_of_samples(samples: [F32], rate: Rate) -> Level? {
  // Bins of 2 Hz or less keep what's far outside the bands from leaking into them.
  density = Density.of(samples, rate / 2, top_edge() / F64(rate))
  weighted(rate, (low, high) => density.integral(low, high))
}

// Returns none if the taps cancel to silence.
pub fn level_of_taps(taps: Taps, stretch_seconds: Size = 8) -> Level? {
  click = Click.new(taps, stretch_seconds * taps.rate)
  weighted(taps.rate, (low, high) => click.integral(low, high))
}

// Past this many samples, it's quicker to go by the taps.
const longest_quick_click = 1 << 22

// `click` is what the player makes of one. That's no guide if it has overflowed, or if the taps
// cancel so far that the player's rounding might count.
pub fn level_by_click(taps: Taps, click: [F32]) -> Level? {
  if click.size > longest_quick_click { return level_of_taps(taps) }
  floor = decibels.of_ratio(merged_pulses(taps).sum(pulse => pulse.gain * pulse.gain)) - 40.0
  if level_of_samples(click, taps.rate) is some(level) and level > floor { return level }
  level_of_taps(taps)
}
