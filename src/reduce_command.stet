// echotaps reduce: turns WAV responses into files of taps.

import cli
import cores
import ./batch { Done, Report }
import ./outcome { Outcome, Trouble, about }
import ./overlaps { Overlaps }
import ./packing { Reduced }
import ./reduce { Budget, EarlySpan, Need, OnsetRange, Reduction, Settings }
import ./rules
import ./sources { Bookmark }
import ./storage { Output }
import ./verdict { Tolerance }
import ./wav { Sound }

pub data Options {
  out: cli.File,              // the folder for the files of taps
  taps: Budget = 500,         // the most taps for each response
  tolerance: Tolerance = 1,   // how far a band's energy may be off
  early: EarlySpan = 80ms,    // how long after the first arrival others are kept individually
  onset_db: OnsetRange = 60,  // how far below the peak the first arrival may be
}

pub Options is cli.Cli { out as "-o --out FOLDER", tolerance as "--tolerance DB" }

pub fn run(responses: [cli.File], options: Options) -> Outcome fails Trouble {
  // It saves only by way of `reduce_in_step`, which gets the options that were asked for.
  claim never uses files except [storage.prepare_outputs, reduce_in_step]
  claim before reduce_in_step(_, _, given) {
    given.budget == options.taps
      and given.tolerance == options.tolerance
      and given.onset_db == options.onset_db
  }

  folder = options.out.path()
  storage.prepare_outputs(folder, responses.map(file => name_for(file)), responses)
  settings = Settings {
    budget: options.taps,
    tolerance: options.tolerance,
    early: options.early,
    onset_db: options.onset_db,
  }

  var worst = Outcome.fine
  for files in responses.chunks(files_at_once) {
    worst = worst.or_worse(reduce_in_step(files, folder, settings))
  }

  worst
}

// This bounds the memory for responses that are waiting for another attempt.
const files_at_once = 1024

// Each round makes one table, and uses it for every response that needs it next.
fn reduce_in_step(responses: [cli.File], folder: Path, settings: Settings) -> Outcome {
  // Each file that's saved keeps the rules, against the response that it's named for.
  claim before storage.save_all(_, outputs) {
    every output in outputs {
      any file in responses { is_output_for(output, file, settings) }
    }
  }

  claim never uses files except [files.read, storage.save_all]

  var states = List.filled(responses.size, State.unread)
  for first in 0..responses.size {
    invariant states.size == responses.size
    invariant every i, state in states { state.is_for(responses[i], settings) }

    if states[first] is :unread { states[first] = peek(responses[first]) }
    while states[first] is :waiting(waiting) {
      invariant states.size == responses.size
      invariant every i, state in states { state.is_for(responses[i], settings) }

      need = waiting.need
      table = Overlaps.new(need.rate, need.ceiling)
      due = List.filled_by(states.size, i => i).filter(i => states[i].may_use(need))
      after = cores.map(due, i => {
        advance(states[i], responses[i], settings, table) catch e { State.failed(e) }
      })

      prove every n, state in after { state.is_for(responses[due[n]], settings) }
      for n, state in take after {
        invariant states.size == responses.size
        invariant every i, one in states { one.is_for(responses[i], settings) }

        states[due[n]] = state
      }
    }
  }

  outputs = states.filter_map(state => if state is :reduced(output, _) { output } else { none })
  unsaved = storage.save_all(folder, outputs)
  var worst = Outcome.fine
  for state in states { worst = worst.or_worse(batch.print(state.report(unsaved))) }
  worst
}

spec fn is_output_for(output: Output, file: cli.File, settings: Settings) -> Bool {
  output.name == name_for(file) and any sources.Source.whole(source) returned response {
    source.name == file.text() and holds_reduction(output.bytes, response, settings)
  }
}

spec fn holds_reduction(bytes: [u8], response: Sound, settings: Settings) -> Bool {
  any reduced: Reduced {
    bytes == packing.pack(reduced) and rules.are_kept(reduced, response, settings)
  }
}

fn name_for(response: cli.File) -> Text { storage.output_name(response.text(), "taps") }

type State = unread | waiting(Box<Waiting>) | reduced(Output, Done) | failed(Trouble)

// Its samples are read again for each attempt, which takes far less time than the attempt does.
type Waiting { bookmark: Bookmark, need: Need, reduction: Reduction? = none }

spec fn was_read(response: Sound, file: cli.File) -> Bool {
  any sources.Source.whole(source) returned sound {
    source.name == file.text() and identical(sound, response)
  }
}

spec fn State.is_for(self, file: cli.File, settings: Settings) -> Bool {
  match self {
    :waiting(waiting) => if waiting.reduction is some(reduction) {
      reduction.goal.settings == settings and was_read(reduction.original, file)
    }
    :reduced(output, _) => is_output_for(output, file, settings)
    :unread | :failed(_) => true
  }
}

// It's about the same response and settings as the reduction that was waiting.
spec fn State.carries_on(self, earlier: State, file: cli.File) -> Bool {
  :waiting(was) = earlier else return false
  started = was.reduction else return false
  match self {
    :waiting(waiting) => waiting.reduction is some(going)
      and identical(going.original, started.original)
      and going.goal.settings == started.goal.settings
    :reduced(output, _) => output.name == name_for(file)
      and holds_reduction(output.bytes, started.original, started.goal.settings)
    :unread | :failed(_) => false
  }
}

// A study's responses nearly always share a rate, so an unread one is likely to suit any first
// table.
fn State.may_use(self, need: Need) -> Bool {
  match self {
    :unread => need.ceiling is none
    :waiting(waiting) => waiting.need == need
    :reduced(_, _) | :failed(_) => false
  }
}

fn State.report(self, unsaved: Map<Text, Trouble>) -> Report {
  match self {
    :reduced(output, done) => if unsaved.get(output.name) is some(trouble) {
      :failed(trouble)
    } else {
      :done(done)
    }
    :failed(trouble) => :failed(trouble)
    :unread | :waiting(_) => panic("the rounds go on until it has ended")
  }
}

// Reads no more than it takes to learn the rate.
fn peek(file: cli.File) -> State {
  unstarted(sources.open(file)) catch e { State.failed(e) }
}

fn unstarted(take source: sources.Source) -> State {
  need = Need { rate: source.layout.rate, ceiling: none }
  :waiting(Box.of(Waiting { bookmark: source.into_bookmark(), need }))
}

fn advance(state: State, file: cli.File, settings: Settings, table: Overlaps) -> State
    fails Trouble {
  claim if succeeds {
    result.is_for(file, settings) or result.carries_on(state, file)
  }

  source = if state is :waiting(waiting) {
    waiting.bookmark.reopen(file)
  } else {
    sources.open(file)
  }

  if source.layout.rate != table.rate { return unstarted(source) }
  response = source.whole()
  reduction = {
    if state is :waiting(waiting) and waiting.reduction is some(earlier) {
      var going = copy earlier

      // allow(slow-guard): it only looks at five bands.
      going.advance(response, table)
      going
    } else {
      Reduction.new(response, settings, table)
    }
  } catch problem {
    fail about(file.text(), problem.message)
  }

  if reduction.need() is some(need) {
    return :waiting(Box.of(Waiting { bookmark: source.into_bookmark(), need, reduction }))
  }

  finished(reduction, name_for(file))
}

fn finished(reduction: Reduction, name: Str) -> State {
  claim result is :reduced(output, _)
    and output.name == name
    and holds_reduction(output.bytes, reduction.original, reduction.goal.settings)

  claim result is :reduced(_, done) and done.is_fit == reduction.best.verdict.is_fit()

  reduced = reduction.best
  bytes = packing.pack(reduced)
  line = "{name}: {reduce.tap_count(reduced.taps)} taps in {bytes.size} bytes, {reduced.verdict.summary()}"
  :reduced(Output { name, bytes }, Done { line, is_fit: reduced.verdict.is_fit() })
}
