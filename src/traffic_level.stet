// How loud traffic is through a design's taps, in dB(A).
//
// A click's spectrum is worked out from the taps and their voices' filters, in 64-bit floats. The
// player's 32-bit samples would overflow for the loudest taps, and round the faintest away.

import ./bands
import ./biquads { Biquad }
import ./spectra { Complex, Spectrum, delayed, filtered, ripples_per_panel }
import ./taps { Delay, Taps }
import ./voices { Voice }

// EN 1793-3's traffic spectrum, in decibels, for the third octaves from 100 to 5000 Hz.
const weights = [
  -20, -20, -18, -16, -15, -14, -13, -12, -11, -9, -8, -9, -10, -11, -13, -15, -16, -18,
]

// In hertz.
fn lower_edge(third: Int) -> F64 { 100.0 * F64(10).pow((F64(third) - 0.5) / 10.0) }

// This has room for the decibels of any positive, finite F64.
pub type Level = F64 where -4000.0 <= it <= 4000.0

// Returns none if the taps cancel to silence.
pub fn level_of(taps: Taps) -> Level? {
  click = Click.new(taps)
  rate = F64(taps.rate)
  var power = 0.0
  for third, weight in weights {
    (low, high) = (lower_edge(third) / rate, lower_edge(third + 1) / rate)

    // What's above half the sample rate is silent, but still counts toward the band's width.
    if low >= 0.5 { break }
    power += F64(10).pow(F64(weight) / 10.0) * click.energy(low, min(high, 0.5)) / (high - low)
  }

  Level.of(bands.decibels(power))
}

// An arrival, or a tap of the tail.
data Pulse { delay: Delay, voice: Voice, gain: F64 }

// Those that share a sample and a voice become one, so that any that cancel do so exactly.
fn pulses_of(taps: Taps) -> List<Pulse> {
  var gains = Map<(Delay, Voice), F64>()
  for arrival in taps.arrivals {
    gains.get_or_insert((arrival.delay, arrival.voice), 0.0) += F64(arrival.gain.value())
  }

  for group in taps.tail {
    gain = F64(group.gain.value())
    for tap in group.taps {
      edit sum = gains.get_or_insert((tap.delay, voices.of_band(group.band)), 0.0)
      sum += if tap.is_negative { -gain } else { gain }
    }
  }

  gains.map(((delay, voice), gain) => Pulse { delay, voice, gain })
}

// What taps make of a click.
type Click {
  pulses: List<Pulse>,
  chains: List<List<Biquad>>,  // By voice.
  span: Size,                  // In samples, until it has faded.
}

fn Click.new(taps: Taps) -> Click {
  pulses = pulses_of(taps)
  last = pulses.map(pulse => pulse.delay).max() else panic("there's a first arrival")
  Click {
    pulses,
    chains: voices.chains(taps.rate, taps.ceiling),
    span: last + bands.ring_size(taps.rate),
  }
}

// Integrates the power gain between two frequencies, in cycles per sample. The longer the click
// lasts, the faster that ripples, and the more panels it takes.
fn Click.energy(self, low: F64, high: F64) -> F64 {
  count = ((high - low) * F64(@span) / F64(ripples_per_panel)).ceil().to_int()
    else panic("it's less than the span")
  width = (high - low) / F64(count)
  var parts = @pulses.group_by(pulse => pulse.voice).map((voice, pulses) => {
    Part { voice, waves: pulses.map(pulse => Wave.new(pulse, low + width / 2.0, width)) }
  })

  var sum = 0.0
  for panel in 0..count {
    middle = low + (F64(panel) + 0.5) * width
    colors = @chains.map(chain => {
      Spectrum.of(offset => filtered(chain, delayed(middle + offset * width, 1)))
    })

    sum += next_panel(edit parts, colors).power()
  }

  sum * width
}

// One voice's pulses.
type Part { voice: Voice, waves: List<Wave> }

// A pulse's spectrum has the same shape in every panel, and only turns from each to the next.
type Wave { shape: Spectrum, middle: Complex, turn: Complex }

fn Wave.new(pulse: Pulse, middle: F64, width: F64) -> Wave {
  Wave {
    shape: Spectrum.of(offset => delayed(offset * width, pulse.delay)),
    middle: delayed(middle, pulse.delay, pulse.gain),
    turn: delayed(width, pulse.delay),
  }
}

// Returns the parts' spectrum in this panel, each in its voice's color, and moves them on.
simd fn next_panel(edit parts: [Part], colors: [Spectrum]) -> Spectrum {
  var total = spectra.silence()
  for edit part in parts {
    var sum = spectra.silence()
    for edit wave in part.waves {
      sum.add_scaled(wave.shape, wave.middle)
      wave.middle = wave.middle.times(wave.turn)
    }

    total.add_product(sum, colors[part.voice])
  }

  total
}
