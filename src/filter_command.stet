// echotaps filter: plays one sound through each design's taps.

import cli
import io
import math
import ./bands
import ./batch { Done }
import ./outcome { Outcome, Trouble, about, from_io }
import ./packing { Reduced }
import ./player { Player }
import ./sources
import ./storage
import ./verdict { Decibels }
import ./wav { SampleCount, Sound }

type Volume = Decibels where -200 <= it <= 200, "has to be from -200 to 200 dB"

pub data Options {
  out: cli.File,     // the folder for the filtered sounds
  gain: Volume = 0,  // make every design louder by this much
}

pub Options is cli.Cli { out as "-o --out FOLDER", gain as "--gain DB" }

// What every design is given. The gain is the only scaling that any of them gets.
type Traffic { sound: Sound, energy: F64, gain: F32 }

pub fn run(sound_file: cli.File, designs: [cli.File], options: Options) -> Outcome fails Trouble {
  sound = sources.open(sound_file).whole()
  energy = energy_of(sound.samples)
  if energy == 0.0 { fail about(sound_file.text(), "it's silent") }
  gain = F32(F64(10).pow(F64(options.gain.units) / 2000.0))
  traffic = Traffic { sound, energy, gain }

  folder = options.out.path()
  storage.prepare_outputs(folder, designs.map(file => name_for(file)), [sound_file] + designs)
  batch.run(designs, file => filter_file(traffic, file, folder))
}

// With a plain .wav, it could replace the response that the taps were made from.
fn name_for(design: cli.File) -> Text { storage.output_name(design.text(), "heard.wav") }

fn energy_of(samples: [F32]) -> F64 { math.sum_of(samples, sample => F64(sample) * F64(sample)) }

fn filter_file(traffic: Traffic, file: cli.File, folder: Path) -> Done fails Trouble {
  reduced = storage.read_taps(file)
  name = name_for(file)
  if not reduced.verdict.is_fit() {
    // An earlier run's sound would otherwise pass for this design's.
    io.remove("{folder}/{name}") catch e { fail from_io(e) }
    return Done { line: "{name}: not made, {reduced.verdict.summary()}", is_fit: false }
  }

  if reduced.taps.rate != traffic.sound.rate {
    fail about(
      file.text(),
      "it's for {reduced.taps.rate} Hz, but the sound is at {traffic.sound.rate} Hz",
    )
  }

  levels = save_filtered(traffic, reduced, "{folder}/{name}") catch e {
    fail match e {
      io.Error(error) => from_io(error)
      Problem(problem) => about(file.text(), problem.message)
    }
  }

  Done { line: "{name}: {levels.describe(traffic)}", is_fit: true }
}

table Problem | message: Str {
  too_long    | "the filtered sound would be too long for a WAV file"
  too_loud    | "the filtered sound would be too loud for 32-bit floats"
}

type Levels { energy: F64 = 0.0, peak: F32 = 0.0 }

fn Levels.describe(self, traffic: Traffic) -> Text {
  level = "{bands.decibels(@energy / traffic.energy).to_fixed(2)} dB"
  if @peak <= 1.0 { return level }
  excess = (2.0 * bands.decibels(F64(@peak))).ceil()
  "{level}, and a player would clip it: lower --gain by {excess} dB for all designs"
}

// The samples that are filtered between writes.
const piece_size = 1 << 16

fn save_filtered(traffic: Traffic, reduced: Reduced, path: Path) -> Levels {
  // Nobody gets to hear a response that's unfit, or one at the wrong speed.
  proved require reduced.verdict.is_fit(), reduced.taps.rate == traffic.sound.rate

  size = SampleCount.of(player.output_size(reduced.taps, traffic.sound.samples.size))
    else fail Problem.too_long
  var playing = Player.new(reduced.taps), levels = Levels {}
  var piece = List.filled(piece_size, F32(0))
  io.save_with(path, add => {
    add(wav.header(reduced.taps.rate, size))
    for start in 0..size by piece_size {
      (from, to) = playing.needs(piece_size)
      samples = bands.excerpt(traffic.sound.samples, from, to - from)
      playing.fill(player.Excerpt { start: from, samples }, edit piece)
      piece.truncate(size - start)
      levels.peak = levels.peak.max_ignoring_nan(amplify(edit piece, traffic.gain))
      levels.energy += energy_of(piece)
      if not levels.energy.is_finite() { fail Problem.too_loud }
      add(wav.sample_bytes(piece))
    }
  })

  levels
}

// Returns the peak afterward.
fn amplify(edit samples: [F32], gain: F32) -> F32 {
  var peak = F32(0)
  for edit sample in samples {
    sample *= gain
    if sample.abs() > peak { peak = sample.abs() }
  }

  peak
}
