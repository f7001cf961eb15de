// A WAV file that's read a piece at a time, so that a long sound needn't fit in memory.

import cli
import crc
import io
import ./outcome { Trouble, about, from_io }
import ./wav { Layout, Sound }

pub type WavFile { pub readonly name: Text, pub readonly layout: Layout, contents: Contents }

// A file can change and yet keep its size and time, so each of its blocks has a checksum. A pipe
// can only be read once, so its bytes are kept.
type Contents = on_disk(io.File, io.Stat, checksums: List<u32>) | kept(List<u8>)

// The bytes of this many samples stay in the cache between being read and being converted.
const block_size = 1 << 13

pub fn open(from: cli.File) -> WavFile fails Trouble {
  claim if succeeds { result.name == from.text() }

  {
    file = io.open(from.path())
    stat = file.stat()
    if stat.kind is :file {
      layout = wav.locate(stat.size, (at, size) => bytes_of(file, at, size))
      checksums = checksums_of(file, layout)
      return WavFile { name: from.text(), layout, contents: :on_disk(file, stat, checksums) }
    }

    of_bytes(from.text(), file.read_all())
  } catch e {
    fail match e {
      io.Error(error) => from_io(error)
      wav.Problem(problem) => about(from.text(), problem.message)
    }
  }
}

pub fn of_bytes(name: Str, take bytes: List<u8>) -> WavFile fails wav.Problem {
  WavFile { name, layout: wav.layout_of(bytes), contents: :kept(bytes) }
}

fn bytes_of(file: io.File, at: Size, size: Size) -> List<u8> {
  file.read_exact(at, size) else fail file.error(:changed)
}

fn checksums_of(file: io.File, layout: Layout) -> List<u32> {
  var buffer = List.filled(block_size * layout.sample_size(), u8(0))
  List.filled_by(layout.count.ceil_div(block_size), number => {
    (at, size) = block_bytes(layout, number)
    read_exactly(file, at, edit buffer[..size])
    crc.crc32(0, buffer[..size])
  })
}

// Returns where a block starts in the file, and its size.
fn block_bytes(layout: Layout, number: Size) -> (Size, Size) {
  (first, width) = (number * block_size, layout.sample_size())
  (layout.start + first * width, min(block_size, layout.count - first) * width)
}

fn read_exactly(file: io.File, at: Size, edit bytes: [u8]) {
  if file.read_at(at, edit bytes) < bytes.size { fail file.error(:changed) }
}

// Fills `out` with the samples from `start` on, and with silence beyond the sound's ends.
pub fn WavFile.read(self, start: Int, edit out: [F32]) fails Trouble {
  first = (-start).clamp(0, out.size)
  end = (@layout.count - start).clamp(first, out.size)
  out[..first].fill(0.0)
  out[end..].fill(0.0)

  width = @layout.sample_size()
  var buffer = List.filled(block_size * width, u8(0)), at = first
  while at < end {
    @read_block((start + at) / block_size, edit buffer) catch e { fail from_io(e) }
    skipped = (start + at) % block_size
    count = min(block_size - skipped, end - at)
    bytes = buffer[skipped * width..][..count * width]
    @layout.convert(bytes, edit out[at..at + count]) catch e { fail about(@name, e.message) }
    at += count
  }
}

fn WavFile.read_block(self, number: Size, edit buffer: [u8]) {
  (at, size) = block_bytes(@layout, number)
  edit bytes = buffer[..size]
  match @contents {
    :on_disk(file, _, checksums) => {
      read_exactly(file, at, edit bytes)
      if crc.crc32(0, bytes) != checksums[number] { fail file.error(:changed) }
    }
    :kept(whole) => bytes.copy_from(whole[at..at + size])
  }
}

// Call this after the last read, since pieces of two versions of a file aren't a sound.
pub fn WavFile.check_unchanged(self) fails Trouble {
  :on_disk(file, opened, _) = @contents else return
  now = file.stat() catch e { fail from_io(e) }
  if now != opened { fail from_io(file.error(:changed)) }
}

fn WavFile.check_ending(self) fails Trouble {
  match @contents {
    :on_disk(file, stat, _) =>
      @layout.check_ending(stat.size, (at, size) => bytes_of(file, at, size))
    :kept(bytes) => @layout.check_ending(bytes.size, (at, size) => copy bytes[at..at + size])
  } catch e {
    fail match e {
      io.Error(error) => from_io(error)
      wav.Problem(problem) => about(@name, problem.message)
    }
  }
}

// A sound, and the file that it's from. Only this module can make one, so a proof can trust that.
pub type Recording { pub readonly name: Text, pub readonly sound: Sound }

// Fails if the header might not count all of the samples.
pub fn WavFile.whole(self) -> Recording fails Trouble {
  claim if succeeds {
    result.name == @name and result.sound.encoding == @layout.encoding
  }

  // It's only returned if the file was still unchanged after the last read.
  claim if succeeds { WavFile.check_unchanged returned _ }
  claim before WavFile.read(_, _, _) { WavFile.check_unchanged never called }

  @check_ending()
  var samples = List.filled(@layout.count, F32(0))
  @read(0, edit samples)
  @check_unchanged()
  Recording {
    name: @name,
    sound: Sound { rate: @layout.rate, samples, encoding: @layout.encoding },
  }
}

// How to get a sound again later, without keeping its file open or its samples in memory.
pub type Bookmark { place: Place }

type Place = on_disk(io.Stat) | kept(Layout, List<u8>)

pub fn WavFile.into_bookmark(take self) -> Bookmark {
  layout = @layout
  match take @contents {
    :on_disk(_, stat, _) => Bookmark { place: :on_disk(stat) }
    :kept(bytes) => Bookmark { place: :kept(layout, bytes) }
  }
}

// Fails if the file has been changed or replaced since.
pub fn Bookmark.reopen(self, from: cli.File) -> WavFile fails Trouble {
  claim if succeeds { result.name == from.text() }

  match @place {
    :on_disk(before) => {
      wav_file = open(from)
      if wav_file.contents is :on_disk(_, now, _) and now == before { return wav_file }
      fail from_io(io.error(from.path(), :changed))
    }
    :kept(layout, bytes) => WavFile { name: from.text(), layout, contents: :kept(bytes) }
  }
}
