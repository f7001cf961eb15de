// echotaps reduce: turns WAV responses into files of taps.

import cli
import io
import ./batch { Done }
import ./outcome { Outcome, Trouble, about, from_io }
import ./packing
import ./reduce { Budget, EarlySpan, OnsetRange, Settings }
import ./sources
import ./storage
import ./verdict { Tolerance }

pub data Options {
  out: cli.File,              // the folder for the files of taps
  taps: Budget = 500,         // the most taps for each response
  tolerance: Tolerance = 1,   // how far a band's energy may be off
  early: EarlySpan = 80ms,    // how long after the first arrival others are kept individually
  onset_db: OnsetRange = 60,  // how far below the peak the first arrival may be
}

pub Options is cli.Cli { out as "-o --out FOLDER", tolerance as "--tolerance DB" }

pub fn run(responses: [cli.File], options: Options) -> Outcome fails Trouble {
  folder = options.out.path()
  storage.prepare_outputs(folder, responses.map(file => name_for(file)), responses)
  settings = Settings {
    budget: options.taps,
    tolerance: options.tolerance,
    early: options.early,
    onset_db: options.onset_db,
  }

  batch.run(responses, file => reduce_file(file, folder, settings))
}

fn name_for(response: cli.File) -> Text { storage.output_name(response.text(), "taps") }

fn reduce_file(file: cli.File, folder: Path, settings: Settings) -> Done fails Trouble {
  response = sources.open(file).whole()
  reduced = reduce.reduce(response, settings) catch problem {
    fail about(file.text(), problem.message)
  }

  name = name_for(file)
  bytes = packing.pack(reduced)
  io.save("{folder}/{name}", bytes) catch e { fail from_io(e) }
  line = "{name}: {reduce.tap_count(reduced.taps)} taps in {bytes.size} bytes, {reduced.verdict.summary()}"
  Done { line, is_fit: reduced.verdict.is_fit() }
}
