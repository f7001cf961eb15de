// Taps of both kinds in one form, for code that works out what they do together.

import ./taps { Delay, Taps }
import ./voices { Voice }

// An arrival, or a tap of the tail.
pub data Pulse { delay: Delay, voice: Voice, gain: F64 }

// Those that share a sample and a voice become one, so that any that cancel do so exactly.
pub fn pulses_of(taps: Taps) -> List<Pulse> {
  var gains = Map<(Delay, Voice), F64>()
  for arrival in taps.arrivals {
    gains.get_or_insert((arrival.delay, arrival.voice), 0.0) += F64(arrival.gain.value())
  }

  for group in taps.tail {
    gain = F64(group.gain.value())
    for tap in group.taps {
      edit sum = gains.get_or_insert((tap.delay, voices.of_band(group.band)), 0.0)
      sum += if tap.is_negative { -gain } else { gain }
    }
  }

  gains.map(((delay, voice), gain) => Pulse { delay, voice, gain })
}
