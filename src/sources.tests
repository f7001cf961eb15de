import file_details
import random
import system { FakeDisk, FakeEnv }
import ./bands

data Arguments { sound: cli.File }

Arguments is cli.Cli { sound as "SOUND" }

with Env = FakeEnv { arguments: ["cars.wav"], trusts_arguments: true }
with Fs, Disk, FileInfo, FileControl = FakeDisk.new()

// The file keeps its size and time.
fn change_unseen(at: Size, bytes: [u8]) {
  file = io.open_to_write("cars.wav")
  time = file.stat().modified
  file.write_at(at, bytes)
  file_details.set_times("cars.wav", time, time)
}

fn part_of(source: Source, start: Int, end: Int) -> List<F32> {
  var samples = List.filled(end - start, F32(9))
  source.read(start, edit samples)
  samples
}

test "a read gives the sound as it was opened, and fails if any of that part has changed" (
  seed: u32,
) {
  set_time_limit(120s)
  var rng = random.new(seed)
  count = max(block_size * rng.below(3) + [-1, 0, 1, 1000][rng.below(4)], 1)
  samples = List.filled_by(count, i => F32(i + 1))
  io.save("cars.wav", wav.header(8000, count) + wav.sample_bytes(samples))
  source = open(cli.given<Arguments>().sound)

  changed = [0, count - 1, rng.below(count)][rng.below(3)]
  (start, end) = (changed - rng.below(count), changed + 1 + rng.below(count))
  expect part_of(source, start, end) == bands.excerpt(samples, start, end - start)

  change_unseen(source.layout.start + 4 * changed, wav.sample_bytes([0.5]))
  expect part_of(source, start, end) fails Trouble {
    message: "cars.wav: it has changed since it was read",
  }
}
