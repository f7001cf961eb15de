// echotaps show: prints what a file of taps holds.

import cli
import ./bands
import ./outcome { Outcome, Trouble }
import ./packing { Reduced }
import ./storage
import ./taps { Taps }
import ./verdict { Deviation }
import ./voices

pub data Options {
  list: Bool,  // also print every tap
}

pub Options is cli.Cli

pub fn run(file: cli.File, options: Options) -> Outcome fails Trouble {
  reduced = storage.read_taps(file)
  print_summary(reduced)
  if options.list { print_taps(reduced.taps) }
  if reduced.verdict.is_fit() { :fine } else { :unfit }
}

fn print_summary(reduced: Reduced) {
  taps = reduced.taps
  in_tail = taps.tail.sum(group => group.taps.size)
  Console.print(reduced.verdict.summary())
  Console.print("first arrival: sample {taps.first_at} at {taps.rate} Hz")
  Console.print("early arrivals: {taps.arrivals.size}")
  Console.print(
    "tail: {in_tail.with_noun("tap", "taps")} sharing {taps.tail.size.with_noun("gain", "gains")}"
  )
  if taps.ceiling is some(hertz) { Console.print("ceiling: {hertz} Hz") }
  Console.print("energy against the original, with a tolerance of {reduced.verdict.tolerance} dB:")
  for band, deviation in reduced.verdict.band_deviations {
    print_row(bands.name(band), deviation, "dB")
  }

  if reduced.verdict.traffic is some(traffic) { print_row("traffic", traffic, "dB(A)") }
}

fn print_row(name: Str, deviation: Deviation, unit: Str) {
  Console.print("  {name.pad_end(14)}{deviation.text().pad_start(7)} {unit}")
}

// A line for each arrival and each group, with positions in samples from the response's start.
fn print_taps(taps: Taps) {
  for arrival in taps.arrivals {
    position = taps.first_at + arrival.delay
    Console.print("arrival, {voices.name(arrival.voice)}, gain {arrival.gain.value()}: +{position}")
  }

  for group in taps.tail {
    signed =
      group.taps.map(tap => "{if tap.is_negative { '-' } else { '+' }}{taps.first_at + tap.delay}")
    Console.print("tail, {bands.name(group.band)}, gain {group.gain.value()}: {signed.join(" ")}")
  }
}
