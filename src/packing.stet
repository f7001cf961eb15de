// The bytes of a .taps file. A number is an unsigned LEB128, and a gain is three bytes, lowest
// first.
//
//   "ETAP" and a byte    the format's version, which is 1
//   2 numbers            the sample rate, and the first arrival's position
//   a number             the voices' ceiling in hertz, or 0 for none
//   6 numbers            the tolerance, then each band's deviation in zigzag, in hundredths of a dB
//   a count, and then    for each arrival: the number gap * 8 + voice, and its gain
//   a count, and then    for each group: its band, its gain, a count, and for each of its taps
//                        the number gap * 2, plus 1 if the tap is negative
//   4 bytes              the CRC-32 of all the above, lowest byte first
//
// A gap is the samples since the previous tap of the same list, or else since the first arrival.

must not panic

import crc
import cursor { Cursor }
import leb128
import ./bands { Band, Ceiling, band_count }
import ./taps { Arrival, Delay, Gain, Group, Tap, Taps }
import ./verdict { Decibels, Deviation, Tolerance, Verdict }
import ./wav { Rate, SampleCount }

// The verdict travels with the taps, so that the flag can't be lost on the way to a resident.
pub data Reduced { taps: Taps, verdict: Verdict }

pub table Problem | message: Str {
  not_taps        | "it isn't a file of taps that this version can read"
  damaged         | "the file of taps is damaged"
}

const signature = "ETAP\u{1}"

pub fn pack(reduced: Reduced) -> List<u8> {
  var out = copy signature.bytes
  leb128.put(edit out, u64(reduced.taps.rate))
  leb128.put(edit out, u64(reduced.taps.first_at))
  leb128.put(edit out, u64(reduced.taps.ceiling else 0))
  leb128.put(edit out, u64(reduced.verdict.tolerance.units))
  for deviation in reduced.verdict.deviations { leb128.put_zigzag(edit out, deviation.units) }
  put_arrivals(edit out, reduced.taps)
  leb128.put(edit out, u64(reduced.taps.tail.size))
  for group in reduced.taps.tail { put_group(edit out, group) }
  out.put_le32(crc.crc32(0, out))
  out
}

fn put_arrivals(edit out: List<u8>, taps: Taps) {
  leb128.put(edit out, u64(taps.arrivals.size))
  for i, arrival in taps.arrivals {
    gap = arrival.delay - if i > 0 { taps.arrivals[i - 1].delay } else { 0 }
    leb128.put(edit out, u64(gap * 8 + arrival.voice))
    put_gain(edit out, arrival.gain)
  }
}

fn put_group(edit out: List<u8>, group: Group) {
  leb128.put(edit out, u64(group.band))
  put_gain(edit out, group.gain)
  leb128.put(edit out, u64(group.taps.size))
  for i, tap in group.taps {
    gap = tap.delay - if i > 0 { group.taps[i - 1].delay } else { 0 }
    leb128.put(edit out, u64(gap * 2 + Int(tap.is_negative)))
  }
}

fn put_gain(edit out: List<u8>, gain: Gain) { out.extend(u32(gain.bits).le_bytes()[..3]) }

pub fn unpack(file: [u8]) -> Reduced fails Problem {
  // A file whose checksum is wrong is never accepted.
  claim if succeeds {
    file.size >= 4 and file.load_le32(file.size - 4) == crc.crc32(0, file[..file.size - 4])
  }

  if not file.starts_with(signature) { fail :not_taps }
  end = file.size - 4
  if end < signature.size or file.load_le32(end) != crc.crc32(0, file[..end]) { fail :damaged }
  var input = cursor.new(file[signature.size..end])
  reduced = read_reduced(edit input) catch cursor.Error(_) { fail Problem.damaged }
  if not input.is_at_end() { fail :damaged }
  reduced
}

fn read_reduced(edit input: Cursor) -> Reduced {
  rate = Rate.of(input.varint_size()) else fail Problem.damaged
  first_at = SampleCount.of(input.varint_size()) else fail Problem.damaged
  ceiling = read_ceiling(edit input)
  verdict = read_verdict(edit input)
  arrivals = read_arrivals(edit input)
  if arrivals.size == 0 or arrivals[0].delay != 0 { fail Problem.damaged }
  var tail = List<Group>()
  for _ in 0..input.varint_size() { tail.push(read_group(edit input)) }
  Reduced { taps: Taps { rate, first_at, arrivals, tail, ceiling }, verdict }
}

fn read_ceiling(edit input: Cursor) -> Ceiling? {
  hertz = input.varint_size()
  if hertz == 0 { return none }
  some(Ceiling.of(hertz) else fail Problem.damaged)
}

fn read_verdict(edit input: Cursor) -> Verdict {
  tolerance = Tolerance.of(Decibels.units(input.varint_size())) else fail Problem.damaged
  var deviations: [Deviation; band_count] = [0; band_count]
  for edit deviation in deviations {
    deviation = Deviation.of(Decibels.units(input.zigzag_varint())) else fail Problem.damaged
  }

  Verdict { tolerance, deviations }
}

fn read_arrivals(edit input: Cursor) -> List<Arrival> {
  claim if succeeds {
    every i in 1..result.size { result[i - 1].delay <= result[i].delay }
  }

  var arrivals = List<Arrival>()
  for _ in 0..input.varint_size() {
    number = input.varint_size()
    previous = arrivals.last()?.delay else 0
    delay = Delay.of(previous + number / 8) else fail Problem.damaged
    arrivals.push(Arrival { delay, voice: number % 8, gain: read_gain(edit input) })
  }

  arrivals
}

fn read_group(edit input: Cursor) -> Group {
  band = Band.of(input.varint_size()) else fail Problem.damaged
  gain = read_gain(edit input)
  var taps = List<Tap>()
  for _ in 0..input.varint_size() {
    number = input.varint_size()
    previous = taps.last()?.delay else 0
    delay = Delay.of(previous + number / 2) else fail Problem.damaged
    taps.push(Tap { delay, is_negative: number % 2 == 1 })
  }

  Group { band, gain, taps }
}

fn read_gain(edit input: Cursor) -> Gain { Gain.from_bits(input.le24()) else fail Problem.damaged }
