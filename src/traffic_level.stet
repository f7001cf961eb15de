// How loud traffic is through a design's taps, or through a whole response, in dB(A).
//
// A click's spectrum is worked out from the taps and their voices' filters, in 64-bit floats. The
// player's 32-bit samples would overflow for the loudest taps, and round the faintest away.
//
// The further apart two taps are, the faster their power ripples with frequency, and the more
// frequencies it takes to average it. So a long click is cut into stretches, and that's only done
// for taps in the same stretch or in neighboring ones. For the rest there's a formula.

import math { pi }
import ./bands
import ./biquads { Biquad }
import ./density { Density }
import ./spectra { Complex, Spectrum, delayed, filtered, ripples_per_panel }
import ./taps { Delay, Taps }
import ./voices { Voice }
import ./wav { Rate }

// EN 1793-3's traffic spectrum, in decibels, for the third octaves from 100 to 5000 Hz.
const weights = [
  -20, -20, -18, -16, -15, -14, -13, -12, -11, -9, -8, -9, -10, -11, -13, -15, -16, -18,
]

// In hertz.
fn lower_edge(third: Int) -> F64 { 100.0 * F64(10).pow((F64(third) - 0.5) / 10.0) }

// This has room for the decibels of any positive, finite F64.
pub type Level = F64 where -4000.0 <= it <= 4000.0

// `integrate` gives the integral of the power gain between two frequencies, in cycles per sample.
fn weighted(rate: Rate, integrate: fn(F64, F64) -> F64) -> Level? {
  var power = 0.0
  for third, weight in weights {
    (low, high) = (lower_edge(third) / F64(rate), lower_edge(third + 1) / F64(rate))

    // What's above half the sample rate is silent, but still counts toward the band's width.
    if low >= 0.5 { break }
    power += F64(10).pow(F64(weight) / 10.0) * integrate(low, min(high, 0.5)) / (high - low)
  }

  Level.of(bands.decibels(power))
}

// The level of a whole response. Returns none if it's silent in these bands, or isn't finite.
pub fn level_of_samples(samples: [F32], rate: Rate) -> Level? {
  // Bins of 2 Hz or less keep what's far outside the bands from leaking into them.
  density = Density.of(samples, rate / 2, lower_edge(weights.size) / F64(rate))
  weighted(rate, (low, high) => density.integral(low, high))
}

// Returns none if the taps cancel to silence.
pub fn level_of(taps: Taps, stretch_seconds: Size = 8) -> Level? {
  click = Click.new(taps, stretch_seconds * taps.rate)
  weighted(taps.rate, (low, high) => {
    click.near_energy(low, high) + click.far_integral(high) - click.far_integral(low)
  })
}

// Past this many samples, it's quicker to go by the taps.
const longest_quick_click = 1 << 22

// This is `level_of`, in a fraction of the time, given what the player makes of a click. That's no
// guide if it has overflowed, or if the taps cancel so far that the player's rounding might count.
pub fn level_by_click(taps: Taps, click: [F32]) -> Level? {
  if click.size > longest_quick_click { return level_of(taps) }
  floor = bands.decibels(pulses_of(taps).sum(pulse => pulse.gain * pulse.gain)) - 40.0
  if level_of_samples(click, taps.rate) is some(level) and level > floor { return level }
  level_of(taps)
}

// An arrival, or a tap of the tail.
data Pulse { delay: Delay, voice: Voice, gain: F64 }

// Those that share a sample and a voice become one, so that any that cancel do so exactly.
fn pulses_of(taps: Taps) -> List<Pulse> {
  var gains = Map<(Delay, Voice), F64>()
  for arrival in taps.arrivals {
    gains.get_or_insert((arrival.delay, arrival.voice), 0.0) += F64(arrival.gain.value())
  }

  for group in taps.tail {
    gain = F64(group.gain.value())
    for tap in group.taps {
      edit sum = gains.get_or_insert((tap.delay, voices.of_band(group.band)), 0.0)
      sum += if tap.is_negative { -gain } else { gain }
    }
  }

  gains.map(((delay, voice), gain) => Pulse { delay, voice, gain })
}

// What taps make of a click.
type Click {
  stretches: List<Stretch>,    // In order, without the empty ones.
  chains: List<List<Biquad>>,  // By voice.
  span: Size,                  // The most samples that two neighboring stretches sound for.
}

type Stretch { number: Size, pulses: List<Pulse> }

fn Click.new(taps: Taps, stretch_size: Size) -> Click {
  pulses = pulses_of(taps).sorted_by(pulse => pulse.delay)
  last = pulses[pulses.size - 1].delay
  Click {
    stretches: pulses
      .group_by(pulse => pulse.delay / stretch_size)
      .map((number, own) => Stretch { number, pulses: own }),
    chains: voices.chains(taps.rate, taps.ceiling),
    span: min(last, 2 * stretch_size) + bands.ring_size(taps.rate),
  }
}

fn Click.has_neighbor_before(self, i: Size) -> Bool {
  i > 0 and @stretches[i - 1].number + 1 == @stretches[i].number
}

// Integrates the power gain between two frequencies, in cycles per sample, apart from what
// `far_integral` adds.
fn Click.near_energy(self, low: F64, high: F64) -> F64 {
  count = ((high - low) * F64(@span) / F64(ripples_per_panel)).ceil().to_int()
    else panic("it's less than the span")
  width = (high - low) / F64(count)
  var stretches = @stretches.map(stretch => {
    stretch.pulses.group_by(pulse => pulse.voice).map((voice, pulses) => {
      Part { voice, waves: pulses.map(pulse => Wave.new(pulse, low + width / 2.0, width)) }
    })
  })

  var sum = 0.0
  for panel in 0..count {
    middle = low + (F64(panel) + 0.5) * width
    colors = @chains.map(chain => {
      Spectrum.of(offset => filtered(chain, delayed(middle + offset * width, 1)))
    })

    var previous = spectra.silence()
    for i, edit parts in stretches {
      spectrum = next_panel(edit parts, colors)
      sum += spectrum.power()
      if @has_neighbor_before(i) { sum += 2.0 * spectrum.cross_power(previous) }
      previous = spectrum
    }
  }

  sum * width
}

// An antiderivative of the cross power of all pulses that are more than a stretch apart. Their
// ripple is so fast that the voices' filters hardly change within it, and are taken as constant.
fn Click.far_integral(self, frequency: F64) -> F64 {
  colors = @chains.map(chain => filtered(chain, delayed(frequency, 1)))
  tones = @stretches.map(stretch => stretch.pulses.map(pulse => {
    (pulse.delay, delayed(frequency, pulse.delay, pulse.gain).times(colors[pulse.voice]))
  }))

  var sum = 0.0
  for i, late in tones {
    for early in tones[..if @has_neighbor_before(i) { i - 1 } else { i }] {
      for (start, a) in early {
        for (end, b) in late { sum += (a.im * b.re - a.re * b.im) / F64(end - start) }
      }
    }
  }

  sum / pi
}

// One voice's pulses.
type Part { voice: Voice, waves: List<Wave> }

// A pulse's spectrum has the same shape in every panel, and only turns from each to the next.
type Wave { shape: Spectrum, middle: Complex, turn: Complex }

fn Wave.new(pulse: Pulse, middle: F64, width: F64) -> Wave {
  Wave {
    shape: Spectrum.of(offset => delayed(offset * width, pulse.delay)),
    middle: delayed(middle, pulse.delay, pulse.gain),
    turn: delayed(width, pulse.delay),
  }
}

// Returns the parts' spectrum in this panel, each in its voice's color, and moves them on.
simd fn next_panel(edit parts: [Part], colors: [Spectrum]) -> Spectrum {
  var total = spectra.silence()
  for edit part in parts {
    var sum = spectra.silence()
    for edit wave in part.waves {
      sum.add_scaled(wave.shape, wave.middle)
      wave.middle = wave.middle.times(wave.turn)
    }

    total.add_product(sum, colors[part.voice])
  }

  total
}
