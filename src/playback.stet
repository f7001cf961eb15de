// Plays a long sound into a file, on several cores, with the very result that one core would get.
//
// Each core takes a part. The voices' filters remember all that came before it, so it has to guess
// their memory, and starts from silence. A wrong memory fades, and within seconds of sound it's
// usually right to the last bit. So each part is then played again from the memory that the part
// before it ended with, but only until the two playings agree.

import cores
import ./dither
import ./mixer { Memory }
import ./outcome { Trouble }
import ./peaks
import ./player { Excerpt, Player }
import ./shares { Shares, Work }
import ./strength { Strength }
import ./sums { strip_size }
import ./taps { Taps }
import ./wav
import ./wav_files { WavFile }

// What to play. The gain is the only scaling that it gets.
pub data Job {
  sound: read WavFile,
  taps: read Taps,
  gain: F32,
  bits: wav.Bits = 32,
  piece_size: Size = 1 << 15,  // The samples that are filtered between writes.
} where gain.is_finite()

// What was played of a sound, or of one piece. Its strength is after the gain.
pub data Played { strength: Strength, peak_before_gain: F32 }

// A join costs some five pieces, so it doesn't pay to split fewer than this many.
const least_split = 12

// A run of pieces as they were last played. It has the memory before each of the first few, and
// after the last.
type Part { first: Size, pieces: List<Played>, memories: List<Memory>, memory_after: Memory }

// If two playings don't agree within this many pieces, the whole part is played again.
const memories_kept = 32

// Each sample of the piece at this position is zero if it's before the first arrival.
pub spec fn Job.is_silent_early(self, position: Int, bytes: [u8]) -> Bool {
  bytes.size == @bits / 8 * @count_in(bytes) and every i in 0..@count_in(bytes) {
    if position + i < @taps.first_at { @is_zero_at(bytes, i) }
  }
}

spec fn Job.count_in(self, bytes: [u8]) -> Int {
  if @bits == 16 { bytes.size / 2 } else { bytes.size / 4 }
}

spec fn Job.is_zero_at(self, bytes: [u8], i: Int) -> Bool {
  require 0 <= i < @count_in(bytes)

  if @bits == 16 { wav.integer_at(bytes, i) == 0 } else { wav.float_at(bytes, i) == 0.0 }
}

// The piece is what a player of these taps gave for that position, times the gain and nothing else.
// In 16 bits, it's within one and a half steps of that.
pub spec fn Job.is_only_amplified(self, position: Int, bytes: [u8]) -> Bool {
  any Player.fill(playing, _, out) returned _ {
    playing.plays(@taps) and playing.position == position + out.size and @is_scaled(bytes, out)
  }
}

spec fn Job.is_scaled(self, bytes: [u8], samples: [F32]) -> Bool {
  @count_in(bytes) <= samples.size and every i in 0..@count_in(bytes) {
    scaled = if @gain == 1.0 { samples[i] } else { samples[i] * @gain }
    if @bits == 16 {
      dither.is_near(wav.integer_at(bytes, i), scaled)
    } else {
      identical(wav.float_at(bytes, i), scaled)
    }
  }
}

// Calls `write` with the position and the bytes of each piece. In 16 bits, a piece that's over
// `dither.max_peak` is left out, so the caller has to refuse a sound with such a peak.
pub fn Job.play(self, write: fn(Size, [u8]) fails Trouble) -> Played fails Trouble {
  count = @size().ceil_div(@piece_size)
  total([@play_part(0, mixer.at_rest, write, part => part.pieces.size == count)])
}

// Like `play`, but pieces come in any order, and one may replace an earlier try.
pub fn Job.play_on_cores(
  self,
  core_count: Size,
  write: concurrent fn(Size, [u8]) fails Trouble,
) -> Played fails Trouble {
  var parts = with Work = Shares.new(@size().ceil_div(@piece_size), core_count, least_split) {
    cores.map(List.filled_by(core_count, i => i), worker => @play_share(worker, write)).flatten()
  }

  parts.sort_by(part => part.first)

  // Each round makes at least one more part right.
  for right in 1..parts.size {
    stale = List
      .filled_by(parts.size - right, i => right + i)
      .filter(i => parts[i].memories[0] != parts[i - 1].memory_after)
    again = cores.map(stale, i => @play_again(parts[i], parts[i - 1].memory_after, write))
    for n, part in take again { parts[stale[n]] = part }
  }

  total(parts)
}

fn total(parts: [Part]) -> Played {
  var strength = Strength {}, peak_before_gain = F32(0)
  for piece in parts.flat_map(part => part.pieces) {
    strength.add(piece.strength)
    peak_before_gain = peak_before_gain.max_ignoring_nan(piece.peak_before_gain)
  }

  Played { strength, peak_before_gain }
}

pub fn Job.size(self) -> Size { player.output_size(@taps, @sound.layout.count) }

fn Job.play_share(self, worker: Size, write: fn(Size, [u8]) fails Trouble) -> List<Part>
    fails Trouble {
  var parts = List<Part>(), next = Work.next_piece(worker)
  while next is some(first) {
    parts.push(@play_part(first, mixer.at_rest, write, part => {
      next = Work.next_piece(worker)
      next != part.first + part.pieces.size
    }))
  }

  parts
}

fn Job.play_again(self, before: Part, memory: Memory, write: fn(Size, [u8]) fails Trouble) -> Part
    fails Trouble {
  var again = @play_part(before.first, memory, write, part => {
    part.pieces.size == before.pieces.size
      or before.memories.get(part.pieces.size) == part.memory_after
  })

  count = again.pieces.size
  if count < before.pieces.size {
    again.pieces.extend(before.pieces[count..])
    again.memories.extend(before.memories[count..])
    again.memory_after = before.memory_after
  }

  again
}

// Plays pieces from `first` on, and asks after each one whether to stop.
fn Job.play_part(
  self,
  first: Size,
  memory: Memory,
  write: fn(Size, [u8]) fails Trouble,
  is_enough: fn(Part) -> Bool,
) -> Part fails Trouble {
  size = @size()
  var playing = Player.new(@taps, first * @piece_size, memory), window = Window {}
  var buffer = List.filled(@piece_size, F32(0))
  var part = Part { first, pieces: [], memories: [], memory_after: memory }
  loop {
    invariant playing.plays(@taps)

    position = playing.position
    count = min(@piece_size, size - position)
    (from, to) = playing.needs(@piece_size)
    window.cover(@sound, from, to)
    playing.fill(window.excerpt(), edit buffer[..count.round_up(mixer.tile_size)])

    edit samples = buffer[..count]
    prove every i, sample in samples {
      if position + i < @taps.first_at { sample == 0.0 }
    }

    peak_before_gain = peaks.peak_of(samples)

    // It can't stop at a piece that's too loud, which may only come from a wrong memory.
    if @amplified_bytes(position, edit samples) is some(bytes) {
      prove @is_silent_early(position, bytes)
      write(position, bytes)
    }

    part.pieces.push(Played { strength: Strength.of(samples), peak_before_gain })
    if part.memories.size < memories_kept { part.memories.push(part.memory_after) }
    part.memory_after = playing.memory()
    if is_enough(part) { return part }
  }
}

fn Job.amplified_bytes(self, position: Size, edit samples: [F32]) -> List<u8>? {
  claim if @bits == 32 { result is not none }
  claim if result is some(bytes) {
    bytes.size == @bits / 8 * samples.size and @is_scaled(bytes, old samples)
  }

  claim if result is some(bytes) {
    every i, sample in old samples {
      if position + i < @taps.first_at and sample == 0.0 { @is_zero_at(bytes, i) }
    }
  }

  if @gain != 1.0 { amplify(edit samples, @gain) }
  if @bits == 16 {
    return dither.sample_bytes(samples, position, @taps.first_at)
  }

  wav.sample_bytes(samples)
}

simd fn amplify(edit samples: [F32], gain: F32) {
  claim every i, sample in samples { identical(sample, (old samples)[i] * gain) }

  for edit sample in samples { sample *= gain }
}

// The part of a sound that's in memory. It only moves forward.
type Window { start: Int = -strip_size, size: Size = 0, buffer: List<F32> = [] }

fn Window.excerpt(self) -> Excerpt { Excerpt { start: @start, samples: @buffer[..@size] } }

fn Window.cover(edit self, sound: WavFile, from: Int, to: Int) fails Trouble {
  last = sound.layout.count + strip_size
  start = from.clamp(-strip_size, last)
  end = to.clamp(start, last)
  if end - @start > @buffer.size {
    kept = max(@start + @size - start, 0)
    @buffer.copy_items(@size - kept, 0, kept)
    (@start, @size) = (start, kept)

    // With room to spare, it needn't move its samples for every piece.
    @buffer.grow_to(min((to - from) * 3 / 2, last - start), 0.0)
  }

  sound.read(@start + @size, edit @buffer[@size..end - @start])
  @size = end - @start
}
