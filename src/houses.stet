// What each design does for one house.

import ./decibels { Decibels }
import ./outcome { Outcome, Trouble, about }
import ./packing { Reduced }
import ./traffic_level { level_of_taps }
import ./traffic_weights { Level }
import ./verdict { Tolerance }

// What came of reading a file of taps.
pub type File = found(name: Text, reduced: Reduced) | failed(Trouble)

// Only a file that's fit to compare has any numbers.
pub type Entry = measured(level: Level, deviation: Decibels) | unfit | unusable(Trouble)

// It has an entry for each design, and the baseline's is first.
pub data House { name: Text, entries: List<Entry> } where entries.size > 0

pub fn House.new(name: Str, files: [File], tolerance: Tolerance) -> House {
  require files.size > 0

  claim result.entries.size == files.size
  claim every design, entry in result.entries { entry.is_for(files[design], files[0], tolerance) }

  House { name, entries: files.map(file => entry_of(file, files[0], tolerance)) }
}

// A file is measured just if it's fit, has a traffic deviation, is at its baseline's rate and isn't
// silent, and then its numbers come from that file alone.
spec fn Entry.is_for(self, file: File, baseline: File, tolerance: Tolerance) -> Bool {
  :found(_, reduced) = file else return self is :unusable(_)
  if not verdict.is_playable(reduced.verdict, tolerance) { return self is :unfit }
  if reduced.verdict.traffic is none { return self is :unusable(_) }
  if baseline is :found(_, base) and base.taps.rate != reduced.taps.rate {
    return self is :unusable(_)
  }

  match self {
    :measured(level, deviation) => identical(level_of_taps(reduced.taps), some(level))
      and deviation == reduced.verdict.largest_deviation()
    :unfit => false
    :unusable(_) => level_of_taps(reduced.taps) is none
  }
}

fn entry_of(file: File, baseline: File, tolerance: Tolerance) -> Entry {
  claim result.is_for(file, baseline, tolerance)

  match file {
    :failed(trouble) => :unusable(trouble)
    :found(name, reduced) => {
      if not reduced.verdict.held_to(tolerance).is_fit() { return :unfit }

      // Without that, no margin would be sure to cover the error in its level.
      if reduced.verdict.traffic is none {
        return :unusable(about(name, "it's too old to have a traffic deviation: reduce it again"))
      }

      rate = reduced.taps.rate
      if baseline is :found(_, base) and base.taps.rate != rate {
        reason = "it's for {rate} Hz, but its baseline is for {base.taps.rate} Hz"
        return :unusable(about(name, reason))
      }

      level =
        level_of_taps(reduced.taps) else return :unusable(about(name, "its taps cancel to silence"))
      :measured(level, reduced.verdict.largest_deviation())
    }
  }
}

// The design's reduction, and the size of its file's largest deviation.
pub data Figure { reduction: Decibels, deviation: Decibels }

pub fn House.figure(self, design: Size) -> Figure? {
  require design < @entries.size

  // There's one just if the design's file and the baseline's were measured, and it's from those
  // two.
  claim if @entries[0] is :measured(before, _) and @entries[design] is :measured(after, deviation) {
    result is some(figure)
      and Decibels.from_float(before - after, :half_up) == figure.reduction
      and figure.deviation == deviation
  } else {
    result is none
  }

  :measured(before, _) = @entries[0] else return none
  :measured(after, deviation) = @entries[design] else return none
  reduction = Decibels.from_float(before - after, :half_up) else panic("levels are in range")
  Figure { reduction, deviation }
}

pub fn House.is_ranked(self) -> Bool {
  claim result == every entry in @entries { entry is not :unfit and entry is not :unusable(_) }

  @entries.all(entry => entry is :measured(_, _))
}

// `designs` has their names.
pub fn House.line(self, designs: [Text]) -> Text {
  if @entries[0] is not :measured(_, _) { return "{@name}: baseline {@shown(0)} (left out)" }
  figures = List.filled_by(designs.size - 1, i => "{designs[i + 1]} {@shown(i + 1)}")
  "{@name}: {figures.join(", ")}{if @is_ranked() { "" } else { " (left out)" }}"
}

fn House.shown(self, design: Size) -> Text {
  match @entries[design] {
    :measured(_, _) => (@figure(design) else panic("the baseline was measured")).reduction.text()
    :unfit => "UNFIT"
    :unusable(_) => "unusable"
  }
}

// Reports any trouble.
pub fn Entry.report(self) -> Outcome {
  match self {
    :measured(_, _) => :fine
    :unfit => :unfit
    :unusable(trouble) => outcome.report(trouble)
  }
}

test "halves are rounded away from zero, and zero has no sign" {
  entries: List<Entry> = [0.0, -0.125, 0.125, 0.004, -0.004].map(level => Entry.measured(level, 0))
  expect House { name: "a", entries }.line(["open", "b", "c", "d", "e"])
    == "a: b 0.13, c -0.13, d 0.00, e 0.00"
}
