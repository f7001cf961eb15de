import ./fixtures { chunk, decode, file, format }

test "every encoding has the same full scale" {
  expected = Sound { rate: 8000, samples: [0.5, -1.0], encoding: :int16 }
  expect decode(file(format(1, 16), [0, 0x40, 0, 0x80])) == expected
  expect decode(file(format(1, 24), [0, 0, 0x40, 0, 0, 0x80]))
    == Sound { ..expected, encoding: :int24 }
  expect decode(file(format(1, 32), [0, 0, 0, 0x40, 0, 0, 0, 0x80]))
    == Sound { ..expected, encoding: :int32 }
  expect decode(file(format(3, 32), [0, 0, 0, 0x3f, 0, 0, 0x80, 0xbf]))
    == Sound { ..expected, encoding: :float32 }
  doubles = concat([F64(0.5).bits().le_bytes(), F64(-1.0).bits().le_bytes()])
  expect decode(file(format(3, 64), doubles)) == Sound { ..expected, encoding: :float64 }
}

test "an extensible header is read by its inner tag, down to the lowest bit" {
  extensible = concat([format(0xfffe, 24), [22, 0, 24, 0, 4, 0, 0, 0, 1, 0], [u8(0); 14]])
  expect decode(file(extensible, [0xff, 0xff, 0xff])).samples == [-1.0 / 8_388_608.0]
}

test "what's written reads back" (rate: Rate, numbers: List<i16>) {
  samples = numbers.map(number => F32(number) / 100.0)
  written = header(rate, samples.size) + sample_bytes(samples)
  expect written.load_le32(4) == written.size - 8
  expect decode(written) == Sound { rate, samples, encoding: :float32 }
}

test "16 bits get the plain header" (rate: Rate, numbers: List<u16>) {
  var stored = List<u8>()
  for number in numbers { stored.put_le16(number) }
  chunks = concat([chunk("fmt ", format(1, 16, rate: u32(rate))), chunk("data", stored)])
  expect header(rate, numbers.size, 16) + stored == chunk("RIFF", concat(["WAVE", chunks]))
  expect header(rate, max_samples, 16).size == 44
}

test "what can't be used is refused" {
  expect decode("a text of some length") fails :not_wav
  expect decode(file(format(1, 16, channels: 2), [0, 0, 0, 0])) fails :not_mono
  expect decode(file(format(1, 16, rate: 7999), [0, 0])) fails :bad_rate
  expect decode(file(format(6, 8), [0])) fails :bad_encoding
  expect decode(file(format(1, 16), [0, 0, 0])) fails :truncated
  expect decode(file(format(3, 32), sample_bytes([F32.nan()]))) fails :not_finite
  expect decode(file(format(3, 64), F64(1e300).bits().le_bytes())) fails :not_finite
}

test "a file that's cut short anywhere is refused" {
  whole = file(format(1, 16), [1, 2, 3, 4])
  for size in 12..whole.size { expect decode(whole[..size]) fails :truncated }
}

test "chunks are found in any order, wherever a page ends" {
  note = chunk("note", List.filled(each(4060..4090), u8(7)))
  sound = chunk("data", [0, 0x40])
  chunks = each(concat([note, sound]), concat([sound, note]))
  whole = chunk("RIFF", concat(["WAVE", chunks, chunk("fmt ", format(1, 16))]))
  expect decode(whole) == Sound { rate: 8000, samples: [0.5], encoding: :int16 }
}

test "a float is refused only if it isn't finite" {
  var numbers = List.filled(100, -F32.max_value())
  expect decode(file(format(3, 32), sample_bytes(numbers))).samples == numbers
  numbers[each(0, 50, 99)] = each(F32.infinity(), -F32.infinity(), F32.nan())
  expect decode(file(format(3, 32), sample_bytes(numbers))) fails :not_finite
}
