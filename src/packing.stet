// The bytes of a .taps file. A number is an unsigned LEB128, and a gain is three bytes, lowest
// first.
//
//   "ETAP" and a byte    the format's version, which is 2
//   2 numbers            the sample rate, and the first arrival's position
//   a number             the voices' ceiling in hertz, or 0 for none
//   6 numbers            the tolerance, then each band's deviation in zigzag, in hundredths of a dB
//   a number             the traffic deviation, in the same way. Version 1 has none.
//   a count, and then    for each arrival: the number gap * 8 + voice, and its gain
//   a count, and then    for each group: its band, its gain, a count, and for each of its taps
//                        the number gap * 2, plus 1 if the tap is negative
//   4 bytes              the CRC-32 of all the above, lowest byte first
//
// A gap is the samples since the previous tap of the same list, or else since the first arrival.

must not panic

import crc
import cursor { Cursor }
import leb128
import ./bands { Band, Ceiling, band_count }
import ./decibels { Decibels }
import ./taps { Arrival, Delay, Gain, Group, Tap, Taps }
import ./taps_format as format
import ./verdict { Deviation, Tolerance, Verdict }
import ./wav { Rate, SampleCount }

// The verdict travels with the taps, so that the flag can't be lost on the way to a resident.
pub data Reduced { taps: Taps, verdict: Verdict }

pub table Problem | message: Str {
  not_taps        | "it isn't a file of taps that this version can read"
  damaged         | "the file of taps is damaged"
}

const signature = "ETAP"

// A file reads back exactly as it was written: every tap, the first arrival and the verdict.
pub proof fn reads_back(reduced: Reduced) { claim unpack(pack(reduced)) == reduced }

pub spec fn is_read_from(reduced: Reduced, file: [u8]) -> Bool {
  every written: Reduced {
    if is_file_of(file, written) { reduced == written }
  }
}

// Whether these bytes are the file for those taps and that verdict.
spec fn is_file_of(file: [u8], reduced: Reduced) -> Bool {
  file.size >= 4
    and file[..file.size - 4] == signature.bytes + format.body_bytes(reduced.taps, reduced.verdict)
}

pub fn pack(reduced: Reduced) -> List<u8> {
  claim is_file_of(result, reduced)
  claim result.load_le32(result.size - 4) == crc.crc32(0, result[..result.size - 4])

  var out = copy signature.bytes
  put_reduced(edit out, reduced)
  out.put_le32(crc.crc32(0, out))
  out
}

fn put_reduced(edit out: List<u8>, reduced: Reduced) {
  claim out == old out + format.body_bytes(reduced.taps, reduced.verdict)

  out.push(if reduced.verdict.traffic is none { 1 } else { 2 })
  leb128.put(edit out, u64(reduced.taps.rate))
  leb128.put(edit out, u64(reduced.taps.first_at))
  leb128.put(edit out, u64(reduced.taps.ceiling else 0))
  put_verdict(edit out, reduced.verdict)
  put_arrivals(edit out, reduced.taps)
  put_tail(edit out, reduced.taps.tail)
}

fn put_verdict(edit out: List<u8>, verdict: Verdict) {
  claim out == old out + format.verdict_bytes(verdict)

  leb128.put(edit out, u64(verdict.tolerance.units))
  spec start = out
  for band, deviation in verdict.band_deviations {
    invariant out == start + verdict.band_deviations[..band].flat_map(format.deviation_bytes)

    leb128.put_zigzag(edit out, deviation.units)
  }

  if verdict.traffic is some(traffic) { leb128.put_zigzag(edit out, traffic.units) }
}

fn put_arrivals(edit out: List<u8>, taps: Taps) {
  claim out == old out + format.arrivals_bytes(taps.arrivals)

  leb128.put(edit out, u64(taps.arrivals.size))
  var previous: Delay = 0
  for i, arrival in taps.arrivals {
    invariant out + format.each_arrival(taps.arrivals[i..], previous)
      == old out + format.arrivals_bytes(taps.arrivals)

    leb128.put(edit out, u64((arrival.delay - previous) * 8 + arrival.voice))
    put_gain(edit out, arrival.gain)
    previous = arrival.delay
  }
}

fn put_tail(edit out: List<u8>, tail: [Group]) {
  claim out == old out + format.tail_bytes(tail)

  leb128.put(edit out, u64(tail.size))
  for i, group in tail {
    invariant out == old out + leb128.encoding(tail.size) + tail[..i].flat_map(format.group_bytes)

    put_group(edit out, group)
  }
}

fn put_group(edit out: List<u8>, group: Group) {
  claim out == old out + format.group_bytes(group)

  leb128.put(edit out, u64(group.band))
  put_gain(edit out, group.gain)
  leb128.put(edit out, u64(group.taps.size))
  var previous: Delay = 0
  for i, tap in group.taps {
    invariant out + format.each_tap(group.taps[i..], previous)
      == old out + format.group_bytes(group)

    leb128.put(edit out, u64((tap.delay - previous) * 2 + Int(tap.is_negative)))
    previous = tap.delay
  }
}

fn put_gain(edit out: List<u8>, gain: Gain) {
  claim out == old out + format.gain_bytes(gain)

  out.extend(u32(gain.bits).le_bytes()[..3])
}

pub fn unpack(file: [u8]) -> Reduced fails Problem {
  // A file whose checksum is wrong is never accepted.
  claim if succeeds {
    file.size >= 4 and file.load_le32(file.size - 4) == crc.crc32(0, file[..file.size - 4])
  }

  claim every written: Reduced {
    if is_file_of(file, written)
        and file.load_le32(file.size - 4) == crc.crc32(0, file[..file.size - 4]) {
      succeeds and result == written
    }
  }

  if not file.starts_with(signature) or file.get(signature.size) is not some(1 | 2) {
    fail :not_taps
  }

  end = file.size - 4
  if end < signature.size or file.load_le32(end) != crc.crc32(0, file[..end]) { fail :damaged }
  var input = cursor.new(file[signature.size..end])
  reduced = read_reduced(edit input) catch cursor.Error(_) { fail Problem.damaged }
  if not input.is_at_end() { fail :damaged }
  reduced
}

fn read_reduced(edit input: Cursor) -> Reduced {
  claim every written: Reduced {
    bytes = format.body_bytes(written.taps, written.verdict)
    if (old input.rest).starts_with(bytes) {
      succeeds and result == written and old input.rest == bytes + input.rest
    }
  }

  version = input.u8()
  rate = Rate.of(read_number(edit input)) else fail Problem.damaged
  first_at = SampleCount.of(read_number(edit input)) else fail Problem.damaged
  ceiling = read_ceiling(edit input)
  verdict = read_verdict(edit input, has_traffic: version == 2)
  arrivals = read_arrivals(edit input)
  if arrivals.size == 0 or arrivals[0].delay != 0 { fail Problem.damaged }
  tail = read_tail(edit input)
  Reduced { taps: Taps { rate, first_at, arrivals, tail, ceiling }, verdict }
}

fn read_number(edit input: Cursor) -> Size {
  claim every written: Size {
    if (old input.rest).starts_with(leb128.encoding(written)) {
      succeeds and result == written and old input.rest == leb128.encoding(written) + input.rest
    }
  }

  input.varint_size()
}

fn read_ceiling(edit input: Cursor) -> Ceiling? {
  claim every written: Ceiling? {
    bytes = leb128.encoding(written else 0)
    if (old input.rest).starts_with(bytes) {
      succeeds and result == written and old input.rest == bytes + input.rest
    }
  }

  hertz = read_number(edit input)
  if hertz == 0 { return none }
  some(Ceiling.of(hertz) else fail Problem.damaged)
}

fn read_verdict(edit input: Cursor, has_traffic: Bool) -> Verdict {
  claim every written: Verdict {
    if has_traffic == (written.traffic is not none)
        and (old input.rest).starts_with(format.verdict_bytes(written)) {
      succeeds
        and result == written
        and old input.rest == format.verdict_bytes(written) + input.rest
    }
  }

  tolerance = Tolerance.of(Decibels.units(read_number(edit input))) else fail Problem.damaged
  var deviations: [Deviation; band_count] = [0; band_count]
  for band in 0..band_count {
    invariant every written: Verdict {
      if (old input.rest).starts_with(format.verdict_bytes(written)) {
        tolerance == written.tolerance
          and deviations[..band] == written.band_deviations[..band]
          and old input.rest
            == leb128.encoding(tolerance.units)
              + written.band_deviations[..band].flat_map(format.deviation_bytes)
              + input.rest
      }
    }

    deviations[band] = read_deviation(edit input)
  }

  traffic = if has_traffic { read_deviation(edit input) } else { none }
  Verdict { tolerance, band_deviations: deviations, traffic }
}

fn read_deviation(edit input: Cursor) -> Deviation {
  claim every written: Deviation {
    if (old input.rest).starts_with(format.deviation_bytes(written)) {
      succeeds
        and result == written
        and old input.rest == format.deviation_bytes(written) + input.rest
    }
  }

  Deviation.of(Decibels.units(input.zigzag_varint())) else fail Problem.damaged
}

fn read_arrivals(edit input: Cursor) -> List<Arrival> {
  claim if succeeds {
    every i in 1..result.size { result[i - 1].delay <= result[i].delay }
  }

  claim every written: List<Arrival> {
    if format.are_in_order(written)
        and (old input.rest).starts_with(format.arrivals_bytes(written)) {
      succeeds
        and result == written
        and old input.rest == format.arrivals_bytes(written) + input.rest
    }
  }

  count = read_number(edit input)
  var arrivals = List<Arrival>(), previous: Delay = 0
  for i in 0..count {
    invariant previous == (arrivals.last()?.delay else 0)
    invariant every written: List<Arrival> {
      bytes = format.arrivals_bytes(written)
      if format.are_in_order(written) and (old input.rest).starts_with(bytes) {
        count == written.size
          and arrivals == written[..i]
          and input.rest
            == format.each_arrival(written[i..], previous) + (old input.rest)[bytes.size..]
      }
    }

    arrival = read_arrival(edit input, previous)
    arrivals.push(arrival)
    previous = arrival.delay
  }

  arrivals
}

fn read_arrival(edit input: Cursor, previous: Delay) -> Arrival {
  claim if succeeds { result.delay >= previous }
  claim every written: Arrival {
    bytes = format.arrival_bytes(written, previous)
    if written.delay >= previous and (old input.rest).starts_with(bytes) {
      succeeds and result == written and old input.rest == bytes + input.rest
    }
  }

  number = read_number(edit input)
  delay = Delay.of(previous + number / 8) else fail Problem.damaged
  Arrival { delay, voice: number % 8, gain: read_gain(edit input) }
}

fn read_tail(edit input: Cursor) -> List<Group> {
  claim every written: List<Group> {
    if (old input.rest).starts_with(format.tail_bytes(written)) {
      succeeds and result == written and old input.rest == format.tail_bytes(written) + input.rest
    }
  }

  count = read_number(edit input)
  var tail = List<Group>()
  for i in 0..count {
    invariant every written: List<Group> {
      if (old input.rest).starts_with(format.tail_bytes(written)) {
        count == written.size
          and tail == written[..i]
          and old input.rest
            == leb128.encoding(count) + written[..i].flat_map(format.group_bytes) + input.rest
      }
    }

    tail.push(read_group(edit input))
  }

  tail
}

fn read_group(edit input: Cursor) -> Group {
  claim every written: Group {
    if (old input.rest).starts_with(format.group_bytes(written)) {
      succeeds and result == written and old input.rest == format.group_bytes(written) + input.rest
    }
  }

  band = Band.of(read_number(edit input)) else fail Problem.damaged
  gain = read_gain(edit input)
  count = read_number(edit input)
  var taps = List<Tap>(), previous: Delay = 0
  for i in 0..count {
    invariant previous == (taps.last()?.delay else 0)
    invariant every written: Group {
      bytes = format.group_bytes(written)
      if (old input.rest).starts_with(bytes) {
        band == written.band
          and gain == written.gain
          and count == written.taps.size
          and taps == written.taps[..i]
          and input.rest
            == format.each_tap(written.taps[i..], previous) + (old input.rest)[bytes.size..]
      }
    }

    tap = read_tap(edit input, previous)
    taps.push(tap)
    previous = tap.delay
  }

  Group { band, gain, taps }
}

fn read_tap(edit input: Cursor, previous: Delay) -> Tap {
  claim if succeeds { result.delay >= previous }
  claim every written: Tap {
    bytes = format.tap_bytes(written, previous)
    if written.delay >= previous and (old input.rest).starts_with(bytes) {
      succeeds and result == written and old input.rest == bytes + input.rest
    }
  }

  number = read_number(edit input)
  delay = Delay.of(previous + number / 2) else fail Problem.damaged
  Tap { delay, is_negative: number % 2 == 1 }
}

fn read_gain(edit input: Cursor) -> Gain {
  claim every written: Gain {
    if (old input.rest).starts_with(format.gain_bytes(written)) {
      succeeds and result == written and old input.rest == format.gain_bytes(written) + input.rest
    }
  }

  Gain.from_bits(input.le24()) else fail Problem.damaged
}
