// echotaps reduce: turns WAV responses into files of taps.

import cli
import cores
import ./batch { Done, Report }
import ./outcome { Outcome, Trouble, about }
import ./overlaps { Overlaps }
import ./packing { Reduced }
import ./reduce { Budget, EarlySpan, OnsetRange, Reduction, Settings, TableKey }
import ./rules
import ./storage { Output }
import ./verdict { Tolerance }
import ./wav_files { Bookmark, Recording, WavFile }

pub data Options {
  out: cli.File,              // the folder for the files of taps
  taps: Budget = 500,         // the most taps for each response
  tolerance: Tolerance = 1,   // how far a band or the traffic may be off
  early: EarlySpan = 80ms,    // how long after the first arrival others are kept individually
  onset_db: OnsetRange = 60,  // how far below the peak the first arrival may be
}

pub Options is cli.Cli { out as "-o --out FOLDER", tolerance as "--tolerance DB" }

pub fn run(responses: [cli.File], options: Options) -> Outcome fails Trouble {
  // It saves only by way of `reduce_in_step`, which gets the options that were asked for.
  claim never uses files except [storage.prepare_outputs, reduce_in_step]
  claim before reduce_in_step(_, _, given) {
    given.budget == options.taps
      and given.tolerance == options.tolerance
      and given.early == options.early
      and given.onset_db == options.onset_db
  }

  folder = options.out.path()
  storage.prepare_outputs(folder, responses.map(file => name_for(file)), responses)
  settings = Settings {
    budget: options.taps,
    tolerance: options.tolerance,
    early: options.early,
    onset_db: options.onset_db,
  }

  var worst = Outcome.fine
  for files in responses.chunks(files_at_once) {
    worst = worst.or_worse(reduce_in_step(files, folder, settings))
  }

  worst
}

// This bounds the memory for responses that are waiting for another attempt.
const files_at_once = 1024

// Each round makes one table, and uses it for every response that needs it next.
fn reduce_in_step(responses: [cli.File], folder: Path, settings: Settings) -> Outcome {
  // Each file that's saved keeps the rules, against the response that it's named for.
  claim before save(_, ended) { are_for(ended, responses, settings) }
  claim never uses files except [files.read, save]

  var states = List.filled(responses.size, State.unread)
  for first in 0..responses.size {
    invariant are_for(states, responses, settings)

    if states[first] is :unread { states[first] = peek(responses[first]) }
    while states[first] is :waiting(waiting) {
      invariant are_for(states, responses, settings)

      key = waiting.next_table
      run_round(edit states, responses, settings, key)
    }
  }

  unsaved = save(folder, states)
  var worst = Outcome.fine
  for state in states { worst = worst.or_worse(batch.print(state.report(unsaved))) }
  worst
}

spec fn are_for(states: [State], responses: [cli.File], settings: Settings) -> Bool {
  states.size == responses.size
    and every i, state in states { state.is_for(responses[i], settings) }
}

fn run_round(edit states: [State], responses: [cli.File], settings: Settings, key: TableKey) {
  proved require are_for(states, responses, settings)

  claim are_for(states, responses, settings)

  table = Overlaps.new(key.rate, key.ceiling)
  due = List.filled_by(states.size, i => i).filter(i => states[i].may_use(key))
  after = cores.map(due, i => next_state(states[i], responses[i], settings, table))
  prove every n, state in after { state.is_for(responses[due[n]], settings) }
  for n, state in take after { states[due[n]] = state }
}

fn save(folder: Path, states: [State]) -> Map<Text, Trouble> {
  claim never uses files except [storage.save_all]
  claim before storage.save_all(_, outputs) {
    every output in outputs {
      any state in states { state is :reduced(one) and one.output == output }
    }
  }

  // None that's finished is left out.
  claim any storage.save_all(_, outputs) returned unsaved {
    identical(unsaved, result) and every state in states {
      if state is :reduced(one) { outputs.has(one.output) }
    }
  }

  storage.save_all(folder, states.filter_map(state => if state is :reduced(one) {
    one.output
  } else {
    none
  }))
}

fn name_for(response: cli.File) -> Text { storage.output_name(response.text(), "taps") }

type State = unread | waiting(Box<Waiting>) | reduced(Finished) | failed(Trouble)

// Its samples are read again for each attempt, which takes far less time than the attempt does.
type Waiting { bookmark: Bookmark, next_table: TableKey, started: Started? = none }

type Started { reduction: Reduction, origin: ProofOnly<Recording> }
  claim identical(@reduction.original, @origin.sound)

type Finished {
  output: Output,
  done: Done,
  reduced: ProofOnly<Reduced>,
  origin: ProofOnly<Recording>,
  settings: ProofOnly<Settings>,
}
  // The file holds a reduction that keeps the rules, and the exit code goes by its verdict.
  claim @output.bytes == packing.pack(@reduced)
  claim rules.are_kept(@reduced, @origin.sound, @settings)
  claim @done.is_fit == @reduced.verdict.is_fit()

// Whatever it has made is from that file, by those settings, and is named for that file.
spec fn State.is_for(self, file: cli.File, settings: Settings) -> Bool {
  match self {
    :waiting(waiting) => if waiting.started is some(started) {
      started.is_for(file.text(), settings)
    }
    :reduced(one) => one.origin.name == file.text()
      and one.settings == settings
      and one.output.name == name_for(file)
    :unread | :failed(_) => true
  }
}

spec fn Started.is_for(self, name: Str, settings: Settings) -> Bool {
  @origin.name == name and @reduction.target.settings == settings
}

// A study's responses nearly always share a rate, so an unread one is likely to suit any first
// table.
fn State.may_use(self, key: TableKey) -> Bool {
  match self {
    :unread => key.ceiling is none
    :waiting(waiting) => waiting.next_table == key
    :reduced(_) | :failed(_) => false
  }
}

fn State.report(self, unsaved: Map<Text, Trouble>) -> Report {
  match self {
    :reduced(one) => if unsaved.get(one.output.name) is some(trouble) {
      :failed(trouble)
    } else {
      :done(one.done)
    }
    :failed(trouble) => :failed(trouble)
    :unread | :waiting(_) => panic("the rounds go on until it has ended")
  }
}

// Learns the rate, and keeps no samples from a file on disk.
fn peek(file: cli.File) -> State {
  claim result is :failed(_) or (result is :waiting(waiting) and waiting.started is none)

  unstarted(wav_files.open(file)) catch e { State.failed(e) }
}

fn unstarted(take wav_file: WavFile) -> State {
  key = TableKey { rate: wav_file.layout.rate, ceiling: none }
  :waiting(Box.of(Waiting { bookmark: wav_file.into_bookmark(), next_table: key }))
}

fn next_state(state: State, file: cli.File, settings: Settings, table: Overlaps) -> State {
  claim if state.is_for(file, settings) { result.is_for(file, settings) }

  advance(state, file, settings, table) catch e { State.failed(e) }
}

fn advance(state: State, file: cli.File, settings: Settings, table: Overlaps) -> State
    fails Trouble {
  claim if succeeds and state.is_for(file, settings) { result.is_for(file, settings) }

  wav_file = if state is :waiting(waiting) {
    waiting.bookmark.reopen(file)
  } else {
    wav_files.open(file)
  }

  if wav_file.layout.rate != table.rate { return unstarted(wav_file) }
  response = wav_file.whole()
  started = attempt(state, response, settings, table) catch problem {
    fail about(file.text(), problem.message)
  }

  if started.reduction.next_table() is some(key) {
    return :waiting(Box.of(Waiting {
      bookmark: wav_file.into_bookmark(),
      next_table: key,
      started,
    }))
  }

  :reduced(started.finish(name_for(file)))
}

fn attempt(state: State, response: Recording, settings: Settings, table: Overlaps) -> Started
    fails reduce.Problem {
  claim if succeeds {
    if state is :waiting(waiting) and waiting.started is some(earlier) {
      result.is_for(earlier.origin.name, earlier.reduction.target.settings)
    } else {
      result.is_for(response.name, settings)
    }
  }

  if state is :waiting(waiting) and waiting.started is some(earlier) {
    var going = copy earlier.reduction

    // allow(slow-guard): it only looks at five bands.
    going.advance(response.sound, table)
    return Started { reduction: going, origin: earlier.origin }
  }

  Started {
    reduction: Reduction.new(response.sound, settings, table),
    origin: proof_only(response),
  }
}

fn Started.finish(self, name: Str) -> Finished {
  claim result.output.name == name, result.origin.name == @origin.name
  claim result.settings == @reduction.target.settings

  reduced = @reduction.best
  bytes = packing.pack(reduced)
  line = "{name}: {reduce.tap_count(reduced.taps)} taps in {bytes.size} bytes, {reduced.verdict.summary()}"
  Finished {
    output: Output { name, bytes },
    done: Done { line, is_fit: reduced.verdict.is_fit() },
    reduced: proof_only(reduced),
    origin: @origin,
    settings: proof_only(@reduction.target.settings),
  }
}
