// echotaps filter: plays one sound through each design's taps.

import cli
import cores
import io
import ./batch { Done }
import ./decibels
import ./drafts { Draft }
import ./outcome { Outcome, Trouble, about, from_io }
import ./packing { Reduced }
import ./playback { Job, Played }
import ./storage
import ./strength
import ./verdict { Tolerance }
import ./volume { Volume }
import ./wav { Bits, SampleCount }
import ./wav_files { WavFile }

pub data Options {
  out: cli.File,             // the folder for the filtered sounds
  gain: Volume = 0,          // make every design louder by this much
  tolerance: Tolerance = 1,  // skip a design if a band or the traffic is off by more
  bits: Bits = 32,           // save 32-bit floats, or dithered 16-bit integers
}

pub Options is cli.Cli {
  out as "-o --out FOLDER", gain as "--gain DB", tolerance as "--tolerance DB", bits as "--bits N"
}

// What every design is given. The options' gain is the only scaling that any of them gets.
type FilterRun { sound: WavFile, sound_energy: F64, options: read Options }

// A design is played just as it was read, only if it's playable and at the sound's rate, and with a
// gain that comes from --gain alone.
spec fn is_comparable(job: Job, options: Options) -> Bool {
  identical(job.gain, F32(F64(10).pow(F64(options.gain.units) / 2000.0)))
    and job.bits == options.bits
    and job.taps.rate == job.sound.layout.rate
    and any storage.read_taps(_) returned design {
      verdict.is_playable(design.verdict, options.tolerance) and design.taps == job.taps
    }
}

pub fn run(sound_file: cli.File, designs: [cli.File], options: Options) -> Outcome fails Trouble {
  claim before play_alone(job, _) { is_comparable(job, options) }
  claim before play_shared(job, _, _) { is_comparable(job, options) }

  // Those two have the claims on what's written.
  claim never uses Draft.write except [play_alone, play_shared]

  // No design is skipped by a stricter tolerance than was asked for.
  claim before filter_file(given, _, _) { given.options.tolerance == options.tolerance }

  // This reads every sample, so a sound that can't be used is refused before anything is saved.
  sound = wav_files.open(sound_file)
  sound_energy = strength.energy_of(sound)
  if sound_energy == 0.0 { fail about(sound_file.text(), "it's silent") }

  names = designs.map(file => name_for(file))
  storage.prepare_outputs(options.out.path(), names, [sound_file] + designs)

  plan = plan_cores(designs.size, sound.layout.count, cores.count())
  given = FilterRun { sound, sound_energy, options }
  alone = batch.run(designs[..plan.played_alone], file => {
    filter_file(given, file, (job, draft) => play_alone(job, draft))
  })

  in_turn = batch.run_in_turn(designs[plan.played_alone..], file => {
    filter_file(given, file, (job, draft) => play_shared(job, draft, plan.cores_each))
  })

  alone.or_worse(in_turn)
}

// The first designs get a core each. The rest are played in turn, each on `cores_each` cores.
data CorePlan { played_alone: Size, cores_each: Size }

// It doesn't pay to give a core fewer of a sound's samples than this.
const least_share = 1 << 20

// It's quickest to give each core a design, but the last few would then leave some cores idle.
fn plan_cores(design_count: Size, sound_size: Size, core_count: Size) -> CorePlan {
  left_over = design_count % core_count
  cores_each = min(core_count, sound_size.ceil_div(least_share))

  // Side by side they'd keep `left_over` cores busy, and in turn `cores_each`.
  played_alone = if left_over > cores_each { design_count } else { design_count - left_over }
  CorePlan { played_alone, cores_each }
}

fn play_alone(job: Job, draft: Draft) -> Played fails Trouble {
  // No piece has any sound before the first arrival.
  claim before Draft.write(_, position, bytes) { job.is_silent_early(position, bytes) }

  claim before Draft.write(_, position, bytes) { job.is_only_amplified(position, bytes) }

  job.play((position, bytes) => draft.write(position, bytes))
}

fn play_shared(job: Job, draft: Draft, core_count: Size) -> Played fails Trouble {
  // No piece has any sound before the first arrival, whichever core plays it or plays it again.
  claim before Draft.write(_, position, bytes) { job.is_silent_early(position, bytes) }

  claim before Draft.write(_, position, bytes) { job.is_only_amplified(position, bytes) }

  job.play_on_cores(core_count, (position, bytes) => draft.write(position, bytes))
}

// With a plain .wav, it could replace the response that the taps were made from.
fn name_for(design: cli.File) -> Text { storage.output_name(design.text(), "heard.wav") }

fn filter_file(
  given: FilterRun,
  file: cli.File,
  play: fn(Job, Draft) -> Played fails Trouble,
) -> Done fails Trouble {
  // It reads just this design, and saves only under its name.
  claim before storage.read_taps(design) { design.text() == file.text() }
  claim before drafts.save(_, saved_as, _, _, _) { saved_as == name_for(file) }

  // A design is unfit just if it isn't playable, and is then only done once its sound is removed.
  claim if succeeds {
    any storage.read_taps(_) returned design {
      result.is_fit == verdict.is_playable(design.verdict, given.options.tolerance)
    }
  }

  claim if succeeds and not result.is_fit { io.remove returned _ }

  // What's saved is labeled with the sound's own rate, or it would be heard at another speed.
  claim before wav.header(rate, _, _) { rate == given.sound.layout.rate }

  // Its header and its samples' places suit the samples, or it would be heard as noise.
  claim before wav.header(_, _, bits) { bits == given.options.bits }
  claim before drafts.save(_, _, _, sample_size, _) { 8 * sample_size == given.options.bits }

  reduced = storage.read_taps(file)
  name = name_for(file)
  judged = reduced.verdict.held_to(given.options.tolerance)
  if not judged.is_fit() {
    remove_earlier(given.options.out.path(), file)
    return Done { line: "{name}: not made, {judged.summary()}", is_fit: false }
  }

  if reduced.taps.rate != given.sound.layout.rate {
    fail about(
      file.text(),
      "it's for {reduced.taps.rate} Hz, but the sound is at {given.sound.layout.rate} Hz",
    )
  }

  played = save_filtered(given, file, reduced, play)
  Done { line: "{name}: {describe(played, given)}", is_fit: true }
}

// An earlier run's sound would otherwise pass for this run's.
fn remove_earlier(folder: Path, design: cli.File) fails Trouble {
  io.remove("{folder}/{name_for(design)}") catch e { fail from_io(e) }
}

fn describe(played: Played, given: FilterRun) -> Text {
  louder_by = "{decibels.of_ratio(played.strength.energy / given.sound_energy).to_fixed(2)} dB"
  warning = volume.clipping_warning(played.strength.peak) else return louder_by
  "{louder_by}, and {warning}"
}

fn save_filtered(
  given: FilterRun,
  file: cli.File,
  reduced: Reduced,
  play: fn(Job, Draft) -> Played fails Trouble,
) -> Played fails Trouble {
  // Nobody gets to hear a response that's unfit, or one at the wrong speed.
  proved require reduced.verdict.is_fit(), reduced.taps.rate == given.sound.layout.rate

  // An earlier sound is removed just if this one is too loud or too faint.
  claim after volume.refusal_in_floats(_) returned some(_) { io.remove called }
  claim after volume.refusal_in_16_bits(_, _) returned some(_) { io.remove called }
  claim before io.remove(_, _) {
    volume.refusal_in_floats returned some(_) or volume.refusal_in_16_bits returned some(_)
  }

  job = Job {
    sound: given.sound,
    taps: reduced.taps,
    gain: volume.gain_for(given.options.gain),
    bits: given.options.bits,
  }

  size = SampleCount.of(job.size())
    else fail about(file.text(), "the filtered sound would be too long for a WAV file")
  header = wav.header(reduced.taps.rate, size, job.bits)
  folder = given.options.out.path()
  drafts.save(folder, name_for(file), header, job.bits / 8, draft => {
    played = play(job, draft)
    if volume.refusal_in_floats(played) is some(reason) { fail refuse(folder, file, reason) }

    // All of the sound has now been read. Whatever would refuse it as floats has to come before the
    // limits of 16 bits, and a sound that has changed is one such thing.
    given.sound.check_unchanged()
    if job.bits == 16 and volume.refusal_in_16_bits(played, given.options.gain) is some(reason) {
      fail refuse(folder, file, reason)
    }

    played
  })
}

// Removes the earlier sound of a design that's too loud or too faint, and returns the trouble.
fn refuse(folder: Path, design: cli.File, reason: Str) -> Trouble fails Trouble {
  remove_earlier(folder, design)
  about(design.text(), reason)
}
