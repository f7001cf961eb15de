// The power gain of a click through some taps. It's worked out from the taps and their voices'
// filters, in 64-bit floats, and nothing is played. Frequencies are in cycles per sample.
//
// The further apart two taps are, the faster their power ripples with frequency, and the more
// frequencies it takes to average it. So a long click is cut into stretches, and that's only done
// for taps in the same stretch or in neighboring ones. For the rest there's a formula.

import math { pi }
import ./bands
import ./biquads { Biquad }
import ./complex { Complex, delayed, filtered }
import ./pulses { Pulse, merged_pulses }
import ./spectra { Spectrum, ripples_per_panel }
import ./taps { Taps }
import ./voices { Voice }

// What taps make of a click.
pub type Click {
  stretches: List<Stretch>,    // In order, without the empty ones.
  chains: List<List<Biquad>>,  // By voice.
  span: Size,                  // The most samples that two neighboring stretches sound for.
}

type Stretch { number: Size, pulses: List<Pulse> }

pub fn Click.new(taps: Taps, stretch_size: Size) -> Click {
  pulses = merged_pulses(taps).sorted_by(pulse => pulse.delay)
  last = pulses[pulses.size - 1].delay
  Click {
    stretches: pulses
      .group_by(pulse => pulse.delay / stretch_size)
      .map((number, own) => Stretch { number, pulses: own }),
    chains: voices.chains(taps.rate, taps.ceiling),
    span: min(last, 2 * stretch_size) + bands.ring_size(taps.rate),
  }
}

// Integrates the power gain between two frequencies.
pub fn Click.integral(self, low: F64, high: F64) -> F64 {
  @near_energy(low, high) + @far_integral(high) - @far_integral(low)
}

fn Click.has_neighbor_before(self, i: Size) -> Bool {
  i > 0 and @stretches[i - 1].number + 1 == @stretches[i].number
}

// The part of `integral` from pulses in the same stretch, or in neighboring ones.
fn Click.near_energy(self, low: F64, high: F64) -> F64 {
  count = ((high - low) * F64(@span) / F64(ripples_per_panel)).ceil().to_int()
    else panic("it's less than the span")
  width = (high - low) / F64(count)
  var stretches = @stretches.map(stretch => {
    stretch.pulses.group_by(pulse => pulse.voice).map((voice, pulses) => {
      Part { voice, waves: pulses.map(pulse => Wave.new(pulse, low + width / 2.0, width)) }
    })
  })

  var sum = 0.0
  for panel in 0..count {
    middle = low + (F64(panel) + 0.5) * width
    colors = @chains.map(chain => {
      Spectrum.of(offset => filtered(chain, delayed(middle + offset * width, 1)))
    })

    var previous = spectra.silence()
    for i, edit parts in stretches {
      spectrum = next_panel(edit parts, colors)
      sum += spectrum.power()
      if @has_neighbor_before(i) { sum += 2.0 * spectrum.cross_power(previous) }
      previous = spectrum
    }
  }

  sum * width
}

// An antiderivative of the cross power of all pulses that are more than a stretch apart. Their
// ripple is so fast that the voices' filters hardly change within it, and are taken as constant.
fn Click.far_integral(self, frequency: F64) -> F64 {
  colors = @chains.map(chain => filtered(chain, delayed(frequency, 1)))
  tones = @stretches.map(stretch => stretch.pulses.map(pulse => {
    (pulse.delay, delayed(frequency, pulse.delay, pulse.gain).times(colors[pulse.voice]))
  }))

  var sum = 0.0
  for i, late in tones {
    for early in tones[..if @has_neighbor_before(i) { i - 1 } else { i }] {
      for (start, a) in early {
        for (end, b) in late { sum += (a.im * b.re - a.re * b.im) / F64(end - start) }
      }
    }
  }

  sum / pi
}

// One voice's pulses.
type Part { voice: Voice, waves: List<Wave> }

// A pulse's spectrum has the same shape in every panel, and only turns from each to the next.
type Wave { shape: Spectrum, middle: Complex, turn: Complex }

fn Wave.new(pulse: Pulse, middle: F64, width: F64) -> Wave {
  Wave {
    shape: Spectrum.of(offset => delayed(offset * width, pulse.delay)),
    middle: delayed(middle, pulse.delay, pulse.gain),
    turn: delayed(width, pulse.delay),
  }
}

// Returns the parts' spectrum in this panel, each in its voice's color, and moves them on.
simd fn next_panel(edit parts: [Part], colors: [Spectrum]) -> Spectrum {
  var total = spectra.silence()
  for edit part in parts {
    var sum = spectra.silence()
    for edit wave in part.waves {
      sum.add_scaled(wave.shape, wave.middle)
      wave.middle = wave.middle.times(wave.turn)
    }

    total.add_product(sum, colors[part.voice])
  }

  total
}
