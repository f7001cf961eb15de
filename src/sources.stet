// A WAV file that's read a piece at a time, so that a long sound needn't fit in memory.

import cli
import io
import ./outcome { Trouble, about, from_io }
import ./wav { Layout, Sound }

pub type Source { pub readonly name: Text, pub readonly layout: Layout, contents: Contents }

// A pipe can only be read once, so its bytes are kept.
type Contents = on_disk(io.File, io.Stat) | kept(List<u8>)

pub fn open(from: cli.File) -> Source fails Trouble {
  claim if succeeds { result.name == from.text() }

  {
    file = io.open(from.path())
    stat = file.stat()
    if stat.kind is :file {
      layout = wav.locate(stat.size, (at, size) => {
        file.read_exact(at, size) else fail file.error(:changed)
      })

      return Source { name: from.text(), layout, contents: :on_disk(file, stat) }
    }

    of_bytes(from.text(), file.read_all())
  } catch e {
    fail match e {
      io.Error(error) => from_io(error)
      wav.Problem(problem) => about(from.text(), problem.message)
    }
  }
}

pub fn of_bytes(name: Str, take bytes: List<u8>) -> Source fails wav.Problem {
  Source { name, layout: wav.layout_of(bytes), contents: :kept(bytes) }
}

// The bytes of this many samples stay in the cache between being read and being converted.
const samples_at_once = 1 << 14

// Fills `out` with the samples from `start` on, and with silence beyond the sound's ends.
pub fn Source.read(self, start: Int, edit out: [F32]) fails Trouble {
  first = (-start).clamp(0, out.size)
  end = (@layout.count - start).clamp(first, out.size)
  out[..first].fill(0.0)
  out[end..].fill(0.0)

  width = @layout.sample_size()
  var buffer = List.filled(min(end - first, samples_at_once) * width, u8(0))
  for at in first..end by samples_at_once {
    edit samples = out[at..min(at + samples_at_once, end)]
    edit bytes = buffer[..samples.size * width]
    @read_bytes(@layout.start + (start + at) * width, edit bytes) catch e { fail from_io(e) }
    @layout.convert(bytes, edit samples) catch problem { fail about(@name, problem.message) }
  }
}

fn Source.read_bytes(self, at: Size, edit bytes: [u8]) {
  match @contents {
    :on_disk(file, _) => if file.read_at(at, edit bytes) < bytes.size { fail file.error(:changed) }
    :kept(whole) => bytes.copy_from(whole[at..at + bytes.size])
  }
}

// Call this after the last read, since pieces of two versions of a file aren't a sound.
pub fn Source.check_unchanged(self) fails Trouble {
  :on_disk(file, opened) = @contents else return
  now = file.stat() catch e { fail from_io(e) }
  if now != opened { fail from_io(file.error(:changed)) }
}

// A sound, and the file that it's from. Only this module can make one, so a proof can trust that.
pub type Recording { pub readonly name: Text, pub readonly sound: Sound }

pub fn Source.whole(self) -> Recording fails Trouble {
  claim if succeeds { result.name == @name }

  // It's only returned if the file was still unchanged after the last read.
  claim if succeeds { Source.check_unchanged returned _ }
  claim before Source.read(_, _, _) { Source.check_unchanged never called }

  var samples = List.filled(@layout.count, F32(0))
  @read(0, edit samples)
  @check_unchanged()
  Recording { name: @name, sound: Sound { rate: @layout.rate, samples } }
}

// How to get a sound again later, without keeping its file open or its samples in memory.
pub type Bookmark { place: Place }

type Place = on_disk(io.Stat) | kept(Layout, List<u8>)

pub fn Source.into_bookmark(take self) -> Bookmark {
  layout = @layout
  match take @contents {
    :on_disk(_, stat) => Bookmark { place: :on_disk(stat) }
    :kept(bytes) => Bookmark { place: :kept(layout, bytes) }
  }
}

// Fails if the file has been changed or replaced since.
pub fn Bookmark.reopen(self, from: cli.File) -> Source fails Trouble {
  claim if succeeds { result.name == from.text() }

  match @place {
    :on_disk(before) => {
      source = open(from)
      if source.contents is :on_disk(_, now) and now == before { return source }
      fail from_io(io.error(from.path(), :changed))
    }
    :kept(layout, bytes) => Source { name: from.text(), layout, contents: :kept(bytes) }
  }
}
