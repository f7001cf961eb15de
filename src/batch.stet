// Runs a command's work on each of its files, on all cores.

import cli
import cores
import printf
import ./outcome { Outcome, Trouble }

// What to print for a file.
pub data Done { line: Text, is_fit: Bool }

pub type Report = done(Done) | failed(Trouble)

// This many files are shared among the cores before their lines are printed.
const files_at_once = 32

// Prints a line for each file, in order. Trouble with one doesn't stop the others.
pub fn run(files: [cli.File], work: concurrent fn(cli.File) -> Done fails Trouble) -> Outcome {
  var worst = Outcome.fine
  for some_files in files.chunks(files_at_once) {
    reports = cores.map(some_files, file => report(() => work(file)))
    for one in reports { worst = worst.or_worse(print(one)) }
  }

  worst
}

// Like `run`, but it takes one file at a time, for work that uses the cores itself.
pub fn run_in_turn(files: [cli.File], work: fn(cli.File) -> Done fails Trouble) -> Outcome {
  var worst = Outcome.fine
  for file in files { worst = worst.or_worse(print(report(() => work(file)))) }
  worst
}

fn report(work: fn() -> Done fails Trouble) -> Report {
  Report.done(work()) catch e { Report.failed(e) }
}

pub fn print(one: Report) -> Outcome {
  match one {
    :done(done) => {
      Console.print(printf.replace_control_chars(done.line))
      if done.is_fit { :fine } else { :unfit }
    }
    :failed(trouble) => outcome.report(trouble)
  }
}
