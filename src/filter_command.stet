// echotaps filter: plays one sound through each design's taps.

import cli
import cores
import file_changes { PendingFile, SaveOptions }
import io
import tasks
import ./bands
import ./batch { Done }
import ./levels { Levels }
import ./outcome { Outcome, Trouble, about, from_io }
import ./packing { Reduced }
import ./playback { Job }
import ./sources { Source }
import ./storage
import ./verdict { Decibels }
import ./wav { SampleCount }

type Volume = Decibels where -200 <= it <= 200, "has to be from -200 to 200 dB"

pub data Options {
  out: cli.File,     // the folder for the filtered sounds
  gain: Volume = 0,  // make every design louder by this much
}

pub Options is cli.Cli { out as "-o --out FOLDER", gain as "--gain DB" }

// What every design is given. The gain is the only scaling that any of them gets.
type Traffic { sound: Source, energy: F64, gain: F32 }

pub fn run(sound_file: cli.File, designs: [cli.File], options: Options) -> Outcome fails Trouble {
  sound = sources.open(sound_file)
  energy = energy_of(sound)
  if energy == 0.0 { fail about(sound_file.text(), "it's silent") }
  gain = F32(F64(10).pow(F64(options.gain.units) / 2000.0))
  traffic = Traffic { sound, energy, gain }

  folder = options.out.path()
  storage.prepare_outputs(folder, designs.map(file => name_for(file)), [sound_file] + designs)

  // It's quickest to give each core a design. Those that are left over get all the cores in turn.
  core_count = cores.count()
  sharing = min(core_count, traffic.sound.layout.count.ceil_div(part_size))
  apart = if sharing < designs.size % core_count {
    designs.size
  } else {
    designs.size - designs.size % core_count
  }

  var worst = batch.run(designs[..apart], file => filter_file(traffic, file, folder, 1))
  for file in designs[apart..] {
    worst =
      worst.or_worse(batch.print(batch.report(() => filter_file(traffic, file, folder, sharing))))
  }

  worst
}

// With a plain .wav, it could replace the response that the taps were made from.
fn name_for(design: cli.File) -> Text { storage.output_name(design.text(), "heard.wav") }

// A core is given at least this many samples, and reads this many of them at a time.
const part_size = 1 << 20
const piece_size = 1 << 14

// This reads every sample, so a sound that can't be used is refused before anything is saved.
fn energy_of(sound: Source) -> F64 fails Trouble {
  count = sound.layout.count
  cores
    .map(List.filled_by(count.ceil_div(part_size), i => i * part_size), first => {
      var piece = List.filled(piece_size, F32(0)), energy = 0.0
      for start in first..min(first + part_size, count) by piece_size {
        sound.read(start, edit piece)
        energy += Levels.of(piece).energy
      }

      energy
    })
    .sum()
}

fn filter_file(traffic: Traffic, file: cli.File, folder: Path, core_count: Size) -> Done
    fails Trouble {
  reduced = storage.read_taps(file)
  name = name_for(file)
  if not reduced.verdict.is_fit() {
    // An earlier run's sound would otherwise pass for this design's.
    io.remove("{folder}/{name}") catch e { fail from_io(e) }
    return Done { line: "{name}: not made, {reduced.verdict.summary()}", is_fit: false }
  }

  if reduced.taps.rate != traffic.sound.layout.rate {
    fail about(
      file.text(),
      "it's for {reduced.taps.rate} Hz, but the sound is at {traffic.sound.layout.rate} Hz",
    )
  }

  levels = save_filtered(traffic, reduced, folder, name, core_count) catch e {
    fail match e {
      io.Error(error) => from_io(error)
      Problem(problem) => about(file.text(), problem.message)
      Trouble(trouble) => trouble
    }
  }

  Done { line: "{name}: {describe(levels, traffic)}", is_fit: true }
}

table Problem | message: Str {
  too_long    | "the filtered sound would be too long for a WAV file"
  too_loud    | "the filtered sound would be too loud for 32-bit floats"
}

fn describe(levels: Levels, traffic: Traffic) -> Text {
  level = "{bands.decibels(levels.energy / traffic.energy).to_fixed(2)} dB"
  if levels.peak <= 1.0 { return level }
  excess = (2.0 * bands.decibels(F64(levels.peak))).ceil()
  "{level}, and a player would clip it: lower --gain by {excess} dB for all designs"
}

fn save_filtered(
  traffic: Traffic,
  reduced: Reduced,
  folder: Path,
  name: Str,
  core_count: Size,
) -> Levels {
  // Nobody gets to hear a response that's unfit, or one at the wrong speed.
  proved require reduced.verdict.is_fit(), reduced.taps.rate == traffic.sound.layout.rate

  job = Job { sound: traffic.sound, taps: reduced.taps, gain: traffic.gain }
  size = SampleCount.of(job.size()) else fail Problem.too_long
  header = wav.header(reduced.taps.rate, size)
  path: Path = "{folder}/{name}"
  opened = io.Folder.open_to_edit(folder)
  file_changes.with_uncommitted_file_in(opened, name, SaveOptions { mode: 0o666 }, pending => {
    write(pending, path, 0, header)
    levels = syncing_meanwhile(pending, () => job.play(core_count, (position, bytes) => {
      write(pending, path, header.size + 4 * position, bytes)
      _ = tasks.yield_now()
    }))

    if not levels.energy.is_finite() { fail Problem.too_loud }
    traffic.sound.check_unchanged()
    pending.commit()
    levels
  })
}

fn write(pending: PendingFile, path: Path, at: Size, bytes: [u8]) fails Trouble {
  if Disk.write_at(pending.file, at, bytes) is :failed(reason) {
    fail from_io(io.error(path, reason))
  }
}

type Played = finished(Levels) | failed(Trouble)

// Keeps the disk busy while `play` runs, so that the commit has little left to wait for. If one of
// these syncs fails, so does the commit.
fn syncing_meanwhile(pending: PendingFile, play: fn() -> Levels fails Trouble) -> Levels
    fails Trouble {
  (played, _) = tasks.race(
    () => Played.finished(play()) catch e { Played.failed(e) },
    () => while tasks.sleep(10ms) is :woke { _ = Disk.sync_yielding(pending.file, false) },
  )

  match played {
    :finished(levels) => levels
    :failed(trouble) => fail trouble
  }
}
