import random
import ./bands
import ./taps { Arrival, Gain }

// What's been written, by position.
locked port Output = Written { put, joined, repeats }

type Written { pieces: Map<Int, List<u8>> = Map(), count: Int = 0 }

fn Written.put(edit self, position: Int, bytes: [u8]) {
  @pieces[position] = copy bytes
  @count += 1
}

fn Written.joined(self) -> List<u8> {
  @pieces.entry_list().sorted_by(entry => entry.key).flat_map(entry => entry.value)
}

fn Written.repeats(self) -> Int { @count - @pieces.size }

fn taps_of(voices: [Int]) -> Taps {
  gain = Gain.nearest(0.3) else panic("it's in range")
  arrivals = List.filled_by(voices.size, i => Arrival { delay: 333 * i, voice: voices[i], gain })
  Taps { rate: 8000, first_at: each(0, 2500), arrivals, tail: [] }
}

fn check_parts(taps: Taps, part_count: Size) {
  var rng = random.new(1)
  samples = List.filled_by(12_001, _ => F32(rng.normal()))
  sound = sources.of_bytes("cars.wav", wav.header(8000, samples.size) + wav.sample_bytes(samples))
  job = Job { sound, taps, gain: 1.0, piece_size: 512 }
  levels = job.play_on_cores(part_count, (position, bytes) => Output.put(position, bytes))

  var alone = Player.new(taps), expected = List.filled(job.size().round_up(512), F32(0))
  padded = bands.excerpt(samples, -strip_size, samples.size + 2 * strip_size)
  alone.fill(Excerpt { start: -strip_size, samples: padded }, edit expected)
  expected.truncate(job.size())
  expect Output.joined() == wav.sample_bytes(expected)
  expect levels.peak == Levels.of(expected).peak
  expect (levels.energy / Levels.of(expected).energy - 1.0).abs() < 1e-12
}

test "parts join up exactly, even if the filters outlast them" with Output = Written {} {
  check_parts(taps_of([0, 1, 2, 3, 4, 5, 6, 7]), each(1, 2, 9))
}

test "a part is only played again until the filters have forgotten" with Output = Written {} {
  check_parts(taps_of([0, 1]), 3)
  expect Output.repeats() == 2
}
