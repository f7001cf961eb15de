import ./fixtures { gain_of }

fn example() -> Reduced {
  arrivals = [
    Arrival { delay: 0, voice: 0, gain: gain_of(0.5) },
    Arrival { delay: 20, voice: 1, gain: gain_of(-2.0) },
  ]

  group = Group {
    band: 4,
    gain: gain_of(1.0),
    taps: [Tap { delay: 30, is_negative: false }, Tap { delay: 33, is_negative: true }],
  }

  Reduced {
    taps: Taps { rate: 8000, first_at: 7, arrivals, tail: [group] },
    verdict: Verdict { tolerance: 1, band_deviations: [0, 0.01, -0.01, 0, 0.5], traffic: -0.03 },
  }
}

fn with_checksum(body: [u8]) -> List<u8> { concat([body, crc.crc32(0, body).le_bytes()]) }

test "the format, worked by hand" {
  header: List<u8> = [0xc0, 0x3e, 7, 0, 100, 0, 2, 1, 0, 100]
  arrivals: List<u8> = [2, 0, 0, 0, 0x3f, 0xa1, 0x01, 0, 0, 0xc0]
  tail: List<u8> = [1, 4, 0, 0x80, 0x3f, 2, 60, 7]
  expect pack(example()) == with_checksum(concat(["ETAP\u{2}", header, [5], arrivals, tail]))

  var older = example()
  older.verdict.traffic = none
  file = with_checksum(concat(["ETAP\u{1}", header, arrivals, tail]))
  expect pack(older) == file and unpack(file) == older
}

test "what's packed reads back" (
  rate: Rate,
  first_at: SampleCount,
  later: List<Arrival>,
  groups: List<(Band, Gain, List<Tap>)>,
  ceiling: Ceiling?,
  verdict: Verdict,
) {
  arrivals = [example().taps.arrivals[0]] + later.sorted_by(arrival => arrival.delay)
  tail = groups.map(((band, shared_gain, taps)) => {
    Group { band, gain: shared_gain, taps: taps.sorted_by(tap => tap.delay) }
  })

  reduced = Reduced { taps: Taps { rate, first_at, arrivals, tail, ceiling }, verdict }
  expect unpack(pack(reduced)) == reduced
}

fn refusal(file: [u8]) -> Problem? {
  _ = unpack(file) catch problem { return problem }
  none
}

test "a file with any bit flipped, or cut short anywhere, is refused" {
  whole = pack(example())
  for at in 0..whole.size {
    expected = if at < 5 { Problem.not_taps } else { Problem.damaged }
    expect refusal(whole[..at]) == expected
    for bit in 0..8 {
      var flipped = copy whole
      flipped[at] ^= u8(1) << bit
      expect refusal(flipped) == expected
    }
  }
}

test "impossible contents are refused, even with a right checksum" {
  whole = pack(example())
  var body = copy whole[..whole.size - 4]
  expect refusal(with_checksum(body + [0])) == :damaged

  // These make the other version, a low rate, a low ceiling, no tolerance, a late first arrival, a
  // gain of 0 and a sixth band.
  (at, byte) = each((4, 1), (6, 1), (8, 1), (9, 0), (17, 8), (20, 0), (27, 5))
  body[at] = u8(byte)
  expect refusal(with_checksum(body)) == :damaged
}
