// Plays a long sound into a file, on several cores, with the very result that one core would get.
//
// Each core takes a part. The voices' filters remember all that came before it, so it has to guess
// their memory, and starts from silence. A wrong memory fades, and within seconds of sound it's
// usually right to the last bit. So each part is then played again from the memory that the part
// before it ended with, but only until the two playings agree.

import cores
import ./levels { Levels }
import ./mixer { Memory }
import ./outcome { Trouble }
import ./player { Excerpt, Player, strip_size }
import ./sources { Source }
import ./taps { Taps }
import ./wav

// What to play. The gain is the only scaling that it gets.
pub data Job {
  sound: read Source,
  taps: read Taps,
  gain: F32,
  piece_size: Size = 1 << 15,  // The samples that are filtered between writes.
}

// The memory that a piece was played from, and how it came out.
type Piece { memory: Memory, levels: Levels }

// Pieces `first` up to `end`, how they were last played, and the memory after the last of them.
type Part { first: Size, end: Size, played: List<Piece> = [], memory_after: Memory = mixer.at_rest }

// Calls `write` with the position and the bytes of each piece, which may replace an earlier try.
pub fn Job.play(self, part_count: Size, write: concurrent fn(Size, [u8]) fails Trouble) -> Levels
    fails Trouble {
  count = @size().ceil_div(@piece_size)
  step = count.ceil_div(part_count)
  var parts = List.filled_by(count.ceil_div(step), i => {
    Part { first: i * step, end: min(i * step + step, count) }
  })

  // Each round makes at least one more part right.
  for right in 0..parts.size {
    var stale = List<(Size, Memory)>()
    for i in right..parts.size {
      memory = if i == 0 { mixer.at_rest } else { parts[i - 1].memory_after }
      if parts[i].played.first()?.memory != memory { stale.push((i, memory)) }
    }

    again = cores.map(stale, ((i, memory)) => @play_part(parts[i], memory, write))
    for n, (pieces, memory_after) in again {
      edit part = parts[stale[n].0]
      part.played = pieces + part.played[min(pieces.size, part.played.size)..]
      part.memory_after = memory_after
    }
  }

  var levels = Levels {}
  for part in parts {
    for piece in part.played { levels.add(piece.levels) }
  }

  levels
}

pub fn Job.size(self) -> Size { player.output_size(@taps, @sound.layout.count) }

// Returns the pieces that it had to play, and the memory at the end of the part.
fn Job.play_part(
  self,
  part: Part,
  memory: Memory,
  write: concurrent fn(Size, [u8]) fails Trouble,
) -> (List<Piece>, Memory) fails Trouble {
  size = @size()
  var playing = Player.new(@taps, part.first * @piece_size, memory), window = Window {}
  var pieces = List<Piece>(), buffer = List.filled(@piece_size, F32(0))
  for i in 0..part.end - part.first {
    before = playing.memory()
    if part.played.get(i)?.memory == before { return (pieces, part.memory_after) }

    position = playing.position
    count = min(@piece_size, size - position)
    (from, to) = playing.needs(@piece_size)
    window.cover(@sound, from, to)
    playing.fill(window.excerpt(), edit buffer[..count.round_up(mixer.tile_size)])

    edit samples = buffer[..count]
    if @gain != 1.0 { amplify(edit samples, @gain) }
    pieces.push(Piece { memory: before, levels: Levels.of(samples) })
    write(position, wav.sample_bytes(samples))
  }

  (pieces, playing.memory())
}

simd fn amplify(edit samples: [F32], gain: F32) {
  for edit sample in samples { sample *= gain }
}

// The part of a sound that's in memory. It only moves forward.
type Window { start: Int = -strip_size, size: Size = 0, buffer: List<F32> = [] }

fn Window.excerpt(self) -> Excerpt { Excerpt { start: @start, samples: @buffer[..@size] } }

fn Window.cover(edit self, sound: Source, from: Int, to: Int) fails Trouble {
  last = sound.layout.count + strip_size
  start = from.clamp(-strip_size, last)
  end = to.clamp(start, last)
  if end - @start > @buffer.size {
    kept = max(@start + @size - start, 0)
    @buffer.copy_items(@size - kept, 0, kept)
    (@start, @size) = (start, kept)

    // With room to spare, it needn't move its samples for every piece.
    @buffer.grow_to(min((to - from) * 3 / 2, last - start), 0.0)
  }

  sound.read(@start + @size, edit @buffer[@size..end - @start])
  @size = end - @start
}
