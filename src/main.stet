// The command line. Each command is in a module of its own.

import cli
import ./compare_command
import ./filter_command
import ./outcome
import ./reduce_command
import ./show_command

// Reduces long echo responses to a few hundred signed taps, and plays sound through them.
type Command =
  | reduce(responses: Files, reduce_command.Options)  // turn WAV responses into files of taps
  | show(taps: cli.File, show_command.Options)        // print what a file of taps holds
  // play a WAV sound through designs
  | filter(sound: cli.File, taps: Files, filter_command.Options)
  // rank designs, each a folder of taps, in dB(A)
  | compare(baseline: cli.File, designs: Files, compare_command.Options)

type Files = List<cli.File> where it.size > 0

Command is cli.Cli

pub fn main() -> u8 {
  command = cli.read<Command>("echotaps") catch e { return cli.report(e) }
  worst = match command {
    :reduce(responses, options) => reduce_command.run(responses, options)
    :show(file, options) => show_command.run(file, options)
    :filter(sound, designs, options) => filter_command.run(sound, designs, options)
    :compare(baseline, designs, options) => compare_command.run([baseline] + designs, options)
  } catch e {
    outcome.report(e)
  }

  worst.exit_code
}
