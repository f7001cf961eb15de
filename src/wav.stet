// Reads and writes mono WAV files. A sample of 1.0 is full scale in every encoding, and nothing
// here rescales a sound, since that would take it off the loudness scale that all designs share.

must not panic

// Samples a second. The lowest rate still has room for the top band.
pub type Rate = Int where 8000 <= it <= 384_000

pub data Sound { rate: Rate, samples: List<F32>, encoding: Encoding }

// The most samples that a WAV file of 32-bit floats has room for, after its header.
pub const max_samples = (1 << 30) - 16

pub type SampleCount = Int where 0 <= it <= max_samples

pub table Problem | message: Str {
  not_wav         | "it isn't a WAV file"
  truncated       | "the WAV file is cut short"
  unfinished      | "the WAV file holds more than its header says"
  not_mono        | "it has to have exactly one channel"
  bad_rate        | "its sample rate has to be from 8000 to 384000 Hz"
  bad_encoding    | "its samples have to be 16-, 24- or 32-bit integers, or 32- or 64-bit floats"
  not_finite      | "it has a sample that's infinite or not a number"
}

pub table Encoding | tag: Int | bits: Int {
  int16            | 1        | 16
  int24            | 1        | 24
  int32            | 1        | 32
  float32          | 3        | 32
  float64          | 3        | 64
}

// Ordinary dither moves an integer by up to two steps. Floats have no steps.
pub fn Encoding.could_be_dither(self, sample: F32) -> Bool {
  match self {
    :int16 => sample.abs() <= 2.0 / 32_768.0
    :int24 => sample.abs() <= 2.0 / 8_388_608.0
    :int32 => sample.abs() <= 2.0 / 2_147_483_648.0
    :float32 | :float64 => false
  }
}

// With this tag, the real one is further on in the format chunk.
const extensible_tag = 0xfffe

// How a file stores its samples, where the first one is, and how many there are.
pub type Layout {
  pub readonly rate: Rate,
  pub readonly encoding: Encoding,
  pub readonly start: Size,
  pub readonly count: Size,
}

pub fn Layout.sample_size(self) -> Size { @encoding.bits / 8 }

// Chunks are looked for in this many bytes at a time.
const page_size = 4096

// Reads the headers of a file that has `file_size` bytes. `read(at, size)` returns some of them.
pub fn locate<E>(file_size: Size, read: fn(Size, Size) -> List<u8> fails E) -> Layout {
  var page = Page { start: 0, bytes: read(0, min(file_size, page_size)) }
  if page.bytes.size < 12 or page.bytes[..4] != "RIFF".bytes or page.bytes[8..12] != "WAVE".bytes {
    fail Problem.not_wav
  }

  (format_at, format_size) = find_chunk("fmt ", file_size, edit page, read)
  (rate, encoding) = read_format(read(format_at, min(format_size, page_size)))
  (start, size) = find_chunk("data", file_size, edit page, read)
  width = encoding.bits / 8
  if size % width != 0 { fail Problem.truncated }
  Layout { rate, encoding, start, count: size / width }
}

pub fn layout_of(file: [u8]) -> Layout fails Problem {
  locate(file.size, (at, size) => copy (file.slice(at, at + size) else fail Problem.truncated))
}

// Fails unless all that follows the samples is whole chunks. Anything else may be more samples,
// which a header that was never finished doesn't count.
pub fn Layout.check_ending<E>(self, file_size: Size, read: fn(Size, Size) -> List<u8> fails E) {
  size = @count * @sample_size()
  var page = Page { start: 0, bytes: [] }, at = @start + size + size % 2

  // This ends a byte past the file's end if the last padding is missing.
  while at < file_size {
    head = page.whole_chunk(at, file_size, read) else fail Problem.unfinished
    if not head.name.all(byte => byte is ' '..='~') { fail Problem.unfinished }
    at += head.span()
  }
}

type Page { start: Size, bytes: List<u8> }

type Head { name: [u8; 4], size: u32 }

// A chunk of odd size is followed by a byte of padding.
fn Head.span(self) -> Int { 8 + Int(@size) + Int(@size % 2) }

// Returns the head of the chunk that starts there, or none if the file ends before its contents do.
fn Page.whole_chunk<E>(
  edit self,
  at: Size,
  file_size: Size,
  read: fn(Size, Size) -> List<u8> fails E,
) -> Head? {
  if at > file_size - 8 { return none }
  if at < @start or at + 8 > @start + @bytes.size {
    self = Page { start: at, bytes: read(at, min(file_size - at, page_size)) }
  }

  bytes = try @bytes.slice(at - @start, at - @start + 8)
  head = Head { name: [bytes[0], bytes[1], bytes[2], bytes[3]], size: bytes.load_le32(4) }
  if head.size > file_size - at - 8 { none } else { head }
}

// Returns where a chunk's contents start, and their size.
fn find_chunk<E>(
  name: [u8],
  file_size: Size,
  edit page: Page,
  read: fn(Size, Size) -> List<u8> fails E,
) -> (Size, Size) {
  var at: Size = 12
  loop {
    head = page.whole_chunk(at, file_size, read) else fail Problem.truncated
    if head.name[..] == name { return (at + 8, head.size) }
    next = at + head.span()
    if next > file_size { fail Problem.truncated }
    at = next
  }
}

fn read_format(chunk: [u8]) -> (Rate, Encoding) fails Problem {
  if chunk.size < 16 { fail :truncated }
  var tag = chunk.load_le16(0)
  if tag == extensible_tag { tag = chunk.le16(24) else fail :truncated }
  if chunk.load_le16(2) != 1 { fail :not_mono }
  rate = Rate.of(chunk.load_le32(4)) else fail :bad_rate
  frame_bytes = Int(chunk.load_le16(12))
  bits = Int(chunk.load_le16(14))
  encoding = Encoding.all.first_where(known => known.tag == tag and known.bits == bits)
    else fail :bad_encoding
  if frame_bytes * 8 != bits { fail :bad_encoding }
  (rate, encoding)
}

// An integer is moved to the top of 32 bits, where full scale is 2^31.
pub spec fn Layout.sample_at(self, bytes: [u8], i: Int) -> F32 {
  require 0 <= i, (i + 1) * @sample_size() <= bytes.size

  match @encoding {
    :int16 => fraction(Int(bytes.load_le16(2 * i)) * 65_536)
    :int24 => fraction(Int(bytes[3 * i]) * 256 + Int(bytes.load_le16(3 * i + 1)) * 65_536)
    :int32 => fraction(Int(bytes.load_le32(4 * i)))
    :float32 => float_at(bytes, i)
    :float64 => F32(F64.from_bits(bytes.load_le64(8 * i)))
  }
}

spec fn fraction(unsigned: Int) -> F32 {
  F32(if unsigned < 1 << 31 { unsigned } else { unsigned - (1 << 32) }) / 2_147_483_648.0
}

// An integer is taken for dither just if its stored value is from -2 to 2, and a float never is.
pub proof fn dither_goes_by_stored_value(layout: Layout, bytes: [u8], i: Int) {
  require 0 <= i, (i + 1) * layout.sample_size() <= bytes.size

  claim layout.encoding.could_be_dither(layout.sample_at(bytes, i)) == match layout.encoding {
    :int16 => is_within_two(Int(bytes.load_le16(2 * i)), 16)
    :int24 => is_within_two(Int(bytes[3 * i]) + 256 * Int(bytes.load_le16(3 * i + 1)), 24)
    :int32 => is_within_two(Int(bytes.load_le32(4 * i)), 32)
    :float32 | :float64 => false
  }

  match layout.encoding {
    :int16 => two_steps(Int(bytes.load_le16(2 * i)) * 65_536)
    :int24 => two_steps(Int(bytes[3 * i]) * 256 + Int(bytes.load_le16(3 * i + 1)) * 65_536)
    :int32 => two_steps(Int(bytes.load_le32(4 * i)))
    :float32 | :float64 => {}
  }
}

// Rounding to a float never takes an integer of any width across two of its steps.
proof fn two_steps(unsigned: Int) {
  require 0 <= unsigned < 1 << 32

  claim (fraction(unsigned).abs() <= 2.0 / 32_768.0)
    == (min(unsigned, (1 << 32) - unsigned) <= 2 << 16)
  claim (fraction(unsigned).abs() <= 2.0 / 8_388_608.0)
    == (min(unsigned, (1 << 32) - unsigned) <= 2 << 8)
  claim (fraction(unsigned).abs() <= 2.0 / 2_147_483_648.0)
    == (min(unsigned, (1 << 32) - unsigned) <= 2)
}

spec fn is_within_two(unsigned: Int, bits: u8) -> Bool {
  unsigned <= 2 or unsigned >= (1 << bits) - 2
}

// Converts the bytes of `out.size` samples.
pub simd fn Layout.convert(self, bytes: [u8], edit out: [F32]) fails Problem {
  // A sample depends on its own bytes alone, so no sound is normalized.
  claim if succeeds {
    bytes.size == out.size * @sample_size()
      and every i, sample in out { identical(sample, @sample_at(bytes, i)) }
  }

  if bytes.size != out.size * (@encoding.bits / 8) { fail :truncated }
  match @encoding {
    :int16 => for i in 0..out.size { out[i] = from_fixed(u32(bytes.load_le16(2 * i)) << 16) }
    :int24 => for i in 0..out.size {
      out[i] = from_fixed((u32(bytes[3 * i]) << 8) | (u32(bytes.load_le16(3 * i + 1)) << 16))
    }
    :int32 => for i in 0..out.size { out[i] = from_fixed(bytes.load_le32(4 * i)) }
    :float32 => {
      var largest: u32 = 0
      for i in 0..out.size {
        bits = bytes.load_le32(4 * i)
        out[i] = F32.from_bits(bits)
        largest = max(largest, bits & 0x7fff_ffff)
      }

      if not F32.from_bits(largest).is_finite() { fail :not_finite }
    }
    :float64 => {
      for i in 0..out.size { out[i] = F32(F64.from_bits(bytes.load_le64(8 * i))) }
      if not out.all(sample => sample.is_finite()) { fail :not_finite }
    }
  }
}

// Converts a signed fraction of full scale, whose sign is in the top bit.
fn from_fixed(bits: u32) -> F32 { F32(i32.wrap(bits)) / 2_147_483_648.0 }

// A sound is saved as 16-bit integers, or as 32-bit floats, which can go above full scale.
pub type Bits = Int where it == 16 or it == 32, "has to be 16 or 32"

// Returns the start of a file.
pub fn header(rate: Rate, count: SampleCount, bits: Bits = 32) -> List<u8> {
  (encoding, size) = if bits == 16 { (Encoding.int16, 44) } else { (Encoding.float32, 58) }
  width = bits / 8
  var out = copy "RIFF".bytes
  out.put_le32(u32(size - 8 + width * count))
  out.extend("WAVEfmt ")
  out.put_le32(if encoding is :float32 { 18 } else { 16 })
  out.put_le16(u16(encoding.tag))
  out.put_le16(1)  // Channels
  out.put_le32(u32(rate))
  out.put_le32(u32(width * rate))  // Bytes a second
  out.put_le16(u16(width))
  out.put_le16(u16(bits))
  if encoding is :float32 {
    out.put_le16(0)  // The size of an extension
    out.extend("fact")
    out.put_le32(4)
    out.put_le32(u32(count))
  }

  out.extend("data")
  out.put_le32(u32(width * count))
  out
}

pub spec fn float_at(bytes: [u8], i: Int) -> F32 {
  require 0 <= i, 4 * i + 4 <= bytes.size

  F32.from_bits(bytes.load_le32(4 * i))
}

// A 16-bit sample, as a player reads it.
pub spec fn integer_at(bytes: [u8], i: Int) -> Int {
  require 0 <= i, 2 * i + 2 <= bytes.size

  unsigned = Int(bytes.load_le16(2 * i))
  if unsigned < 32_768 { unsigned } else { unsigned - 65_536 }
}

// Returns samples as they're stored after a `header` for 32 bits.
pub simd fn sample_bytes(samples: [F32]) -> List<u8> {
  claim result.size == 4 * samples.size
  claim every i, sample in samples { identical(float_at(result, i), sample) }

  var out = List.filled(4 * samples.size, u8(0))
  for i, sample in samples { out.store_le32(4 * i, sample.bits()) }
  out
}
