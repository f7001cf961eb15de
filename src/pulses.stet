// Taps of both kinds in one form, for code that works out what they do together.

import ./bands { Band }
import ./taps { Arrival, Delay, Tap, Taps }
import ./voices { Voice }

// An arrival, or a tap of the tail with its sign in its gain.
pub data Pulse { delay: Delay, voice: Voice, gain: F64 }

pub fn arrival_pulse(arrival: Arrival) -> Pulse {
  Pulse { delay: arrival.delay, voice: arrival.voice, gain: F64(arrival.gain.value()) }
}

pub fn tail_pulses(band: Band, taps: [Tap], gain: F64) -> List<Pulse> {
  voice = voices.of_band(band)
  taps.map(tap => Pulse {
    delay: tap.delay,
    voice,
    gain: if tap.is_negative { -gain } else { gain },
  })
}

// Those that share a sample and a voice become one, so that any that cancel do so exactly.
pub fn merged_pulses(taps: Taps) -> List<Pulse> {
  early = taps.arrivals.map(arrival => arrival_pulse(arrival))
  late = taps.tail.flat_map(group => tail_pulses(group.band, group.taps, F64(group.gain.value())))
  var gains = Map<(Delay, Voice), F64>()
  for pulse in early + late {
    gains.get_or_insert((pulse.delay, pulse.voice), 0.0) += pulse.gain
  }

  gains.map(((delay, voice), gain) => Pulse { delay, voice, gain })
}
