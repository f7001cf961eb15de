// echotaps reduce: turns WAV responses into files of taps.

import cli
import cores
import io
import ./outcome { Outcome, Trouble, about, from_io }
import ./packing
import ./reduce { Budget, EarlySpan, OnsetRange, Settings }
import ./storage
import ./verdict { Tolerance }

pub data Options {
  out: cli.File,              // the folder for the files of taps
  taps: Budget = 500,         // the most taps for each response
  tolerance: Tolerance = 1,   // how far a band's energy may be off
  early: EarlySpan = 80ms,    // how long after the first arrival others are kept individually
  onset_db: OnsetRange = 60,  // how far below the peak the first arrival may be
}

pub Options is cli.Cli { out as "-o --out FOLDER", tolerance as "--tolerance DB" }

type Report = done(line: Text, is_fit: Bool) | failed(Trouble)

// This many responses are shared among the cores before their lines are printed.
const batch_size = 32

pub fn run(responses: [cli.File], options: Options) -> Outcome fails Trouble {
  folder = options.out.path()
  storage.prepare_outputs(folder, responses.map(file => name_for(file)), responses)
  settings = Settings {
    budget: options.taps,
    tolerance: options.tolerance,
    early: options.early,
    onset_db: options.onset_db,
  }

  var worst = Outcome.fine
  for batch in responses.chunks(batch_size) {
    reports = cores.map(batch, file => {
      reduce_file(file, folder, settings) catch trouble { Report.failed(trouble) }
    })

    for report in reports {
      worst = worst.or_worse(match report {
        :done(line, is_fit) => {
          Console.print(line)
          if is_fit { :fine } else { :unfit }
        }
        :failed(trouble) => outcome.report(trouble)
      })
    }
  }

  worst
}

fn name_for(response: cli.File) -> Text { storage.output_name(response.text(), "taps") }

fn reduce_file(file: cli.File, folder: Path, settings: Settings) -> Report fails Trouble {
  response = storage.read_sound(file)
  reduced = reduce.reduce(response, settings) catch problem {
    fail about(file.text(), problem.message)
  }

  name = name_for(file)
  bytes = packing.pack(reduced)
  io.save("{folder}/{name}", bytes) catch e { fail from_io(e) }
  line = "{name}: {reduced.taps.count()} taps in {bytes.size} bytes, {reduced.verdict.summary()}"
  :done(line, reduced.verdict.is_fit())
}
