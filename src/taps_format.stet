// The bytes of each part of a .taps file, for the proof that it reads back. In packing.stet, a
// part's writer claims to append these, and its reader claims that if they come next, it returns
// the same value and moves past them.

import leb128
import ./taps { Arrival, Gain, Group, Tap, Taps }
import ./verdict { Deviation, Verdict }

// All that's between the signature and the checksum.
pub spec fn body_bytes(taps: Taps, verdict: Verdict) -> List<u8> {
  [version_of(verdict)]
    + leb128.encoding(taps.rate)
    + leb128.encoding(taps.first_at)
    + leb128.encoding(taps.ceiling else 0)
    + verdict_bytes(verdict)
    + arrivals_bytes(taps.arrivals)
    + tail_bytes(taps.tail)
}

spec fn version_of(verdict: Verdict) -> u8 {
  if verdict.traffic is none { 1 } else { 2 }
}

pub spec fn verdict_bytes(verdict: Verdict) -> List<u8> {
  leb128.encoding(verdict.tolerance.units)
    + verdict.band_deviations.flat_map(deviation_bytes)
    + if verdict.traffic is some(traffic) { deviation_bytes(traffic) } else { [] }
}

pub spec fn deviation_bytes(deviation: Deviation) -> List<u8> {
  leb128.encoding(Int(leb128.zigzag(deviation.units)))
}

pub spec fn arrivals_bytes(arrivals: [Arrival]) -> List<u8> {
  leb128.encoding(arrivals.size) + each_arrival(arrivals, 0)
}

// `previous` is the delay that the first gap counts from.
pub spec fn each_arrival(arrivals: [Arrival], previous: Int) -> List<u8> {
  first = arrivals.first() else return []
  arrival_bytes(first, previous) + each_arrival(arrivals[1..], first.delay)
}

pub spec fn arrival_bytes(arrival: Arrival, previous: Int) -> List<u8> {
  leb128.encoding(max(arrival.delay - previous, 0) * 8 + arrival.voice) + gain_bytes(arrival.gain)
}

pub spec fn are_in_order(arrivals: [Arrival]) -> Bool {
  every i in 1..arrivals.size { arrivals[i - 1].delay <= arrivals[i].delay }
}

pub spec fn tail_bytes(tail: [Group]) -> List<u8> {
  leb128.encoding(tail.size) + tail.flat_map(group_bytes)
}

pub spec fn group_bytes(group: Group) -> List<u8> {
  leb128.encoding(group.band) + gain_bytes(group.gain) + taps_bytes(group.taps)
}

pub spec fn taps_bytes(taps: [Tap]) -> List<u8> { leb128.encoding(taps.size) + each_tap(taps, 0) }

pub spec fn each_tap(taps: [Tap], previous: Int) -> List<u8> {
  first = taps.first() else return []
  tap_bytes(first, previous) + each_tap(taps[1..], first.delay)
}

pub spec fn tap_bytes(tap: Tap, previous: Int) -> List<u8> {
  leb128.encoding(max(tap.delay - previous, 0) * 2 + Int(tap.is_negative))
}

pub spec fn gain_bytes(gain: Gain) -> List<u8> {
  [u8(gain.bits % 256), u8(gain.bits / 256 % 256), u8(gain.bits / 65_536)]
}
