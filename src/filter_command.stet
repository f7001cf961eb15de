// echotaps filter: plays one sound through each design's taps.

import cli
import cores
import io
import ./bands
import ./batch { Done }
import ./drafts { Draft }
import ./outcome { Outcome, Trouble, about, from_io }
import ./packing { Reduced }
import ./playback { Job, Played }
import ./sources { Source }
import ./storage
import ./strength { Strength }
import ./verdict { Decibels, Tolerance }
import ./volume { Volume }
import ./wav { Bits, SampleCount }

pub data Options {
  out: cli.File,             // the folder for the filtered sounds
  gain: Volume = 0,          // make every design louder by this much
  tolerance: Tolerance = 1,  // skip a design if a band or the traffic is off by more
  bits: Bits = 32,           // save 32-bit floats, or dithered 16-bit integers
}

pub Options is cli.Cli {
  out as "-o --out FOLDER", gain as "--gain DB", tolerance as "--tolerance DB", bits as "--bits N"
}

// What every design is given. The gain is the only scaling that any of them gets.
type Traffic { sound: Source, energy: F64, volume: Volume, bits: Bits }

// A design is played just as it was read, only if it's playable and at the sound's rate, and with a
// gain that comes from --gain alone.
spec fn is_comparable(job: Job, options: Options) -> Bool {
  identical(job.gain, F32(F64(10).pow(F64(options.gain.units) / 2000.0)))
    and job.bits == options.bits
    and job.taps.rate == job.sound.layout.rate
    and any storage.read_taps(_) returned design {
      verdict.is_playable(design.verdict, options.tolerance) and design.taps == job.taps
    }
}

pub fn run(sound_file: cli.File, designs: [cli.File], options: Options) -> Outcome fails Trouble {
  claim before play_alone(job, _) { is_comparable(job, options) }
  claim before play_shared(job, _, _) { is_comparable(job, options) }

  // Those two have the claims on what's written.
  claim never uses Draft.write except [play_alone, play_shared]

  // No design is skipped by a stricter tolerance than was asked for.
  claim before filter_file(_, _, _, tolerance, _) { tolerance == options.tolerance }

  sound = sources.open(sound_file)
  energy = energy_of(sound)
  if energy == 0.0 { fail about(sound_file.text(), "it's silent") }
  traffic = Traffic { sound, energy, volume: options.gain, bits: options.bits }

  folder = options.out.path()
  storage.prepare_outputs(folder, designs.map(file => name_for(file)), [sound_file] + designs)

  // It's quickest to give each core a design. Those that are left over get all the cores in turn.
  core_count = cores.count()
  sharing = min(core_count, traffic.sound.layout.count.ceil_div(part_size))
  apart = if sharing < designs.size % core_count {
    designs.size
  } else {
    designs.size - designs.size % core_count
  }

  var worst = batch.run(designs[..apart], file => {
    filter_file(traffic, file, folder, options.tolerance, (job, draft) => play_alone(job, draft))
  })

  for file in designs[apart..] {
    report = batch.report(() => {
      filter_file(
        traffic,
        file,
        folder,
        options.tolerance,
        (job, draft) => play_shared(job, draft, sharing),
      )
    })

    worst = worst.or_worse(batch.print(report))
  }

  worst
}

fn play_alone(job: Job, draft: Draft) -> Played fails Trouble {
  // No piece has any sound before the first arrival.
  claim before Draft.write(_, position, bytes) { job.is_silent_early(position, bytes) }

  claim before Draft.write(_, position, bytes) { job.is_only_amplified(position, bytes) }

  job.play((position, bytes) => draft.write(position, bytes))
}

fn play_shared(job: Job, draft: Draft, core_count: Size) -> Played fails Trouble {
  // No piece has any sound before the first arrival, whichever core plays it or plays it again.
  claim before Draft.write(_, position, bytes) { job.is_silent_early(position, bytes) }

  claim before Draft.write(_, position, bytes) { job.is_only_amplified(position, bytes) }

  job.play_on_cores(core_count, (position, bytes) => draft.write(position, bytes))
}

// With a plain .wav, it could replace the response that the taps were made from.
fn name_for(design: cli.File) -> Text { storage.output_name(design.text(), "heard.wav") }

// A core is given at least this many samples, and reads this many of them at a time.
const part_size = 1 << 20
const piece_size = 1 << 14

// This reads every sample, so a sound that can't be used is refused before anything is saved.
fn energy_of(sound: Source) -> F64 fails Trouble {
  count = sound.layout.count
  firsts = List.filled_by(count.ceil_div(part_size), i => i * part_size)
  energies = cores.map(firsts, first => {
    var piece = List.filled(piece_size, F32(0)), energy = 0.0
    for start in first..min(first + part_size, count) by piece_size {
      sound.read(start, edit piece)
      energy += Strength.of(piece).energy
    }

    energy
  })

  energies.sum()
}

fn filter_file(
  traffic: Traffic,
  file: cli.File,
  folder: Path,
  tolerance: Tolerance,
  play: fn(Job, Draft) -> Played fails Trouble,
) -> Done fails Trouble {
  // It reads just this design, and saves only under its name.
  claim before storage.read_taps(design) { design.text() == file.text() }
  claim before drafts.save(_, saved_as, _, _, _) { saved_as == name_for(file) }

  // A design is unfit just if it isn't playable, and is then only done once its sound is removed.
  claim if succeeds {
    any storage.read_taps(_) returned design {
      result.is_fit == verdict.is_playable(design.verdict, tolerance)
    }
  }

  claim if succeeds and not result.is_fit { io.remove returned _ }

  // What's saved is labeled with the sound's own rate, or it would be heard at another speed.
  claim before wav.header(rate, _, _) { rate == traffic.sound.layout.rate }

  // Its header and its samples' places suit the samples, or it would be heard as noise.
  claim before wav.header(_, _, bits) { bits == traffic.bits }
  claim before drafts.save(_, _, _, sample_size, _) { 8 * sample_size == traffic.bits }

  reduced = storage.read_taps(file)
  name = name_for(file)
  judged = reduced.verdict.held_to(tolerance)
  if not judged.is_fit() {
    remove_earlier(folder, file)
    return Done { line: "{name}: not made, {judged.summary()}", is_fit: false }
  }

  if reduced.taps.rate != traffic.sound.layout.rate {
    fail about(
      file.text(),
      "it's for {reduced.taps.rate} Hz, but the sound is at {traffic.sound.layout.rate} Hz",
    )
  }

  played = save_filtered(traffic, file, reduced, folder, play)
  Done { line: "{name}: {describe(played, traffic)}", is_fit: true }
}

// An earlier run's sound would otherwise pass for this run's.
fn remove_earlier(folder: Path, design: cli.File) fails Trouble {
  io.remove("{folder}/{name_for(design)}") catch e { fail from_io(e) }
}

fn describe(played: Played, traffic: Traffic) -> Text {
  level = "{bands.decibels(played.strength.energy / traffic.energy).to_fixed(2)} dB"
  warning = volume.clipping_warning(played.strength.peak) else return level
  "{level}, and {warning}"
}

fn save_filtered(
  traffic: Traffic,
  file: cli.File,
  reduced: Reduced,
  folder: Path,
  play: fn(Job, Draft) -> Played fails Trouble,
) -> Played fails Trouble {
  // Nobody gets to hear a response that's unfit, or one at the wrong speed.
  proved require reduced.verdict.is_fit(), reduced.taps.rate == traffic.sound.layout.rate

  // An earlier sound is removed just if this one is too loud or too faint.
  claim after volume.refusal_in_floats(_) returned some(_) { io.remove called }
  claim after volume.refusal_in_16_bits(_, _) returned some(_) { io.remove called }
  claim before io.remove(_, _) {
    volume.refusal_in_floats returned some(_) or volume.refusal_in_16_bits returned some(_)
  }

  job = Job {
    sound: traffic.sound,
    taps: reduced.taps,
    gain: volume.gain_for(traffic.volume),
    bits: traffic.bits,
  }

  size = SampleCount.of(job.size())
    else fail about(file.text(), "the filtered sound would be too long for a WAV file")
  header = wav.header(reduced.taps.rate, size, job.bits)
  drafts.save(folder, name_for(file), header, job.bits / 8, draft => {
    played = play(job, draft)
    if volume.refusal_in_floats(played) is some(reason) { fail refuse(folder, file, reason) }

    // All of the sound has now been read. Whatever would refuse it as floats has to come before the
    // limits of 16 bits, and a sound that has changed is one such thing.
    traffic.sound.check_unchanged()
    if job.bits == 16 and volume.refusal_in_16_bits(played, traffic.volume) is some(reason) {
      fail refuse(folder, file, reason)
    }

    played
  })
}

// Removes the earlier sound of a design that's too loud or too faint, and returns the trouble.
fn refuse(folder: Path, design: cli.File, reason: Str) -> Trouble fails Trouble {
  remove_earlier(folder, design)
  about(design.text(), reason)
}
