import math { pi }
import random
import ./bands
import ./fixtures { every_band, float_file, gain_of, normal_gain, random_taps }
import ./padding { padded }
import ./taps { Arrival }
import ./voices

// What's been written, by position.
locked port Output = Written { put, joined, repeats }

type Written { pieces: Map<Int, List<u8>> = Map(), count: Int = 0 }

fn Written.put(edit self, position: Int, bytes: [u8]) {
  @pieces[position] = copy bytes
  @count += 1
}

fn Written.joined(self) -> List<u8> {
  @pieces.entry_list().sorted_by(entry => entry.key).flat_map(entry => entry.value)
}

fn Written.repeats(self) -> Int { @count - @pieces.size }

fn taps_of(voices: [Int]) -> Taps {
  gain = gain_of(0.3)
  arrivals = List.filled_by(voices.size, i => Arrival { delay: 333 * i, voice: voices[i], gain })
  Taps { rate: 8000, first_at: each(0, 2500), arrivals, tail: [] }
}

fn check_parts(
  taps: Taps,
  part_count: Size,
  gain: F32 = 1.0,
  sound_size: Size = 12_001,
  bits: wav.Bits = 32,
) {
  var rng = random.new(1)
  samples = List.filled_by(sound_size, _ => F32(rng.normal()))
  sound = wav_files.of_bytes("cars.wav", float_file(samples))
  job = Job { sound, taps, gain, bits, piece_size: 512 }
  played = job.play_on_cores(part_count, (position, bytes) => Output.put(position, bytes))

  var alone = Player.new(taps), expected = List.filled(job.size().round_up(512), F32(0))
  whole = padded(samples, -strip_size, samples.size + 2 * strip_size)
  alone.fill(Excerpt { start: -strip_size, samples: whole }, edit expected)
  expected.truncate(job.size())
  expect played.peak_before_gain == Strength.of(expected).peak
  for edit sample in expected { sample *= gain }
  expect expected.find_where(sample => sample != 0.0) == taps.first_at
  if bits == 16 {
    expect dither.sample_bytes(expected, 0, taps.first_at) == Output.joined()
  } else {
    expect Output.joined() == wav.sample_bytes(expected)
  }

  expect played.strength.peak == Strength.of(expected).peak
  expect (played.strength.energy / Strength.of(expected).energy - 1.0).abs() < 1e-12
}

test "parts join up exactly, even if the filters outlast them" with Output = Written {} {
  check_parts(taps_of([0, 1, 2, 3, 4, 5, 6, 7]), each(1, 2, 9))
}

test "in 16 bits, their dither joins up too" with Output = Written {} {
  check_parts(taps_of([0, 1, 3]), each(1, 2, 9), gain: 0.25, bits: 16)
}

// A high band passes little of a slow swell, but to a core that starts partway it's a sudden jump.
test "a piece that's only too loud from a wrong memory is written once it's right"
    with Output = Written {} {
  swell = List.filled_by(12_000, i => F32(100.0 * (pi * F64(i) / 12_000.0).sin().powi(2)))
  sound = wav_files.of_bytes("swell.wav", float_file(swell))
  taps = taps_of([voices.of_band(3)])
  job = Job { sound, taps, gain: 1.0, bits: 16, piece_size: 512 }
  guessed = job.play_part(12, mixer.at_rest, (_, _) => panic("it's left out"), _ => true)
  expect guessed.pieces[0].strength.peak > 1.0

  var alone = List<u8>()
  played = job.play((_, bytes) => alone.extend(bytes))
  expect job.play_on_cores(3, (position, bytes) => Output.put(position, bytes)) == played
  expect Output.joined() == alone and alone.size == 2 * job.size()
}

test "a part is only played again until the filters have forgotten" with Output = Written {} {
  check_parts(taps_of([0, 1]), 3)
  expect Output.repeats() == 2
}

test "they join up for any taps and gain, with the first arrival on either side of a join" (
  seed: u32,
  ceiling: bands.Ceiling?,
) with Output = Written {} {
  set_time_limit(120s)
  var rng = random.new(seed)
  drawn = random_taps(edit rng, 1, early_span: 1, every_band, tail_span: 1501, normal_gain)

  // The voices' leads are up to eight samples.
  first_at = max(512 * rng.below(6) - 9 + rng.below(19), 0)
  taps = Taps { ..drawn, first_at, ceiling }
  check_parts(taps, 1 + rng.below(8), F32(0.1 + rng.float()), 1 + rng.below(2000))
}
