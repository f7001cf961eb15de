import file_details
import random
import system { FakeDisk, FakeEnv }
import ./fixtures { chunk, float_file, integer_file }
import ./padding { padded }

data Arguments { sound: cli.File }

Arguments is cli.Cli { sound as "SOUND" }

with Env = FakeEnv { arguments: ["cars.wav"], trusts_arguments: true }
with Fs, Disk, FileInfo, FileControl = FakeDisk.new()

// The file keeps its size and time.
fn change_unseen(at: Size, bytes: [u8]) {
  file = io.open_to_write("cars.wav")
  time = file.stat().modified
  file.write_at(at, bytes)
  file_details.set_times("cars.wav", time, time)
}

fn part_of(wav_file: WavFile, start: Int, end: Int) -> List<F32> {
  var part = List.filled(end - start, F32(9))
  wav_file.read(start, edit part)
  part
}

test "a read gives the sound as it was opened, and fails if any of that part has changed" (
  seed: u32,
) {
  set_time_limit(120s)
  var rng = random.new(seed)
  count = max(block_size * rng.below(3) + [-1, 0, 1, 1000][rng.below(4)], 1)
  sound = List.filled_by(count, i => F32(i + 1))
  io.save("cars.wav", float_file(sound))
  wav_file = open(cli.given<Arguments>().sound)

  changed = [0, count - 1, rng.below(count)][rng.below(3)]
  (start, end) = (changed - rng.below(count), changed + 1 + rng.below(count))
  expect part_of(wav_file, start, end) == padded(sound, start, end - start)

  change_unseen(wav_file.layout.start + 4 * changed, wav.sample_bytes([0.5]))
  expect part_of(wav_file, start, end) fails Trouble {
    message: "cars.wav: it has changed since it was read",
  }
}

// How many samples a response has, whether it's on disk or comes from a pipe.
fn response_size(file: [u8], is_piped: Bool) -> Size {
  io.save("cars.wav", file)
  wav_file = if is_piped { of_bytes("cars.wav", file) } else { open(cli.given<Arguments>().sound) }
  wav_file.whole().sound.samples.size
}

fn is_refused(file: [u8], is_piped: Bool) -> Bool {
  _ = response_size(file, is_piped) catch Trouble(e) {
    return e.message == "cars.wav: the WAV file holds more than its header says"
  }

  false
}

test "a response is read whole or refused, wherever its header says that it ends" (
  seed: u32,
  is_piped: Bool,
) {
  var rng = random.new(seed)
  (width, count) = (2 + rng.below(3), 1 + rng.below(20))

  // These can look like a chunk's name and size, but never end in a whole chunk.
  values = List.filled_by(count - 1, _ => [0, -1, 0x4141_4141][rng.below(3)]) + [-1]
  var file = integer_file(u16(8 * width), values)
  start = wav.layout_of(file).start
  expect response_size(file, is_piped) == count

  for said in 0..count {
    file.store_le32(start - 4, u32(said * width))
    expect is_refused(file, is_piped)
  }
}

test "a response may end in whole chunks with printable names, and in nothing else" (
  seed: u32,
  is_piped: Bool,
) {
  set_time_limit(120s)
  var rng = random.new(seed)
  count = 1 + rng.below(2)
  var file = integer_file(24, List.filled(count, 100))
  samples_end = file.size - count % 2

  // These are where each chunk starts, and where the file may end.
  var starts = List<Int>(), ends: List<Int> = [samples_end, file.size]
  for _ in 0..rng.below(4) {
    size = [0, 4080][rng.below(2)] + rng.below(20)
    starts.push(file.size)
    ends.push(file.size + 8 + size)
    file.append(chunk(["LIST", "id3 ", " ~ ~", "data"][rng.below(4)], List.filled(size, u8(0))))
    ends.push(file.size)
  }

  stray = List.filled(9, u8([0x00, 0x61][rng.below(2)]))
  for near in ends {
    for end in max(near - 2, samples_end)..near + 9 {
      cut = (file + stray)[..end]
      if ends.has(end) {
        expect response_size(cut, is_piped) == count
      } else {
        expect is_refused(cut, is_piped)
      }
    }
  }

  for start in starts {
    var misnamed = copy file
    misnamed[start + rng.below(4)] = u8([0x00, 0x1f, 0x7f, 0xe9][rng.below(4)])
    expect is_refused(misnamed, is_piped)
  }
}
