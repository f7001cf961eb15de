import random
import ./decibels { Decibels }
import ./houses { Entry }
import ./outcome

// A design's file, with its level and its largest deviation in hundredths.
fn measured(level: Int, deviation: Int = 0) -> Entry {
  :measured(F64(level) / 100.0, Decibels.units(deviation))
}

fn printed(street: [House], goal: Goal = 5) -> List<Text> {
  count = street[0].entries.size
  lines(rank(street, count, goal), List.filled_by(count, design => "d{design}"))
}

test "a mean's half is rounded away from zero, and equal means keep the order given" {
  street = [
    House { name: "a", entries: [0, 1, -1, -2].map(level => measured(level)) },
    House { name: "b", entries: [0, 0, 0, 0].map(level => measured(level)) },
  ]

  expect printed(street, 0)[..4] == [
    "d2: mean 0.01 dB(A), margin 0.10, least 0.00 at b, goal met at 2",
    "d3: mean 0.01 dB(A), margin 0.10, least 0.00 at b, goal met at 2",
    "d0: mean 0.00 dB(A), margin 0.10, least 0.00 at a, goal met at 2",
    "d1: mean -0.01 dB(A), margin 0.10, least -0.01 at a, goal met at 1",
  ]
}

test "a close call needn't be between neighbors, and may be with the baseline" {
  entries = [measured(0), measured(-120, 100), measured(-21), measured(1)]
  expect printed([House { name: "a", entries }])[4..] == [
    "too close to call: d1 and d2",
    "too close to call: d1 and d0",
    "too close to call: d0 and d3",
  ]
}

fn as_text(hundredths: Int) -> Text {
  "{if hundredths < 0 { "-" } else { "" }}{hundredths.abs() / 100}.{(hundredths.abs() % 100).zero_pad(2)}"
}

// The numbers are small, so that ties and exact limits are common.
test "it agrees with a plain ranking in whole hundredths" (seed: u32) {
  var rng = random.new(seed)
  (count, goal) = (2 + rng.below(4), rng.below(20))
  var street = List<House>(), kept = List<(Text, List<Int>, List<Int>)>()
  for number in 0..1 + rng.below(6) {
    levels = List.filled_by(count, _ => 7 * rng.below(9))
    deviations = List.filled_by(count, _ => rng.below(4))
    var entries = List.filled_by(count, d => measured(levels[d], deviations[d]))
    match rng.below(6) {
      0 => entries[rng.below(count)] = :unfit
      1 => entries[rng.below(count)] = :unusable(outcome.about("a.taps", "it's damaged"))
      else => kept.push(("h{number}", levels.map(level => levels[0] - level), deviations))
    }

    street.push(House { name: "h{number}", entries })
  }

  var rows = List<(Int, Int, Int, Text)>()
  for d in 0..if kept.is_empty() { 0 } else { count } {
    var least = kept[0].1[d], at = kept[0].0[..]
    for (name, reductions, _) in kept {
      if reductions[d] < least { (least, at) = (reductions[d], name) }
    }

    total = kept.sum(house => house.1[d])
    mean = total.sign() * ((2 * total.abs() + kept.size) / (2 * kept.size))
    margin = (kept.sum(house => house.2[d]) + kept.size - 1) / kept.size + 10
    line = "d{d}: mean {as_text(mean)} dB(A), margin {as_text(margin)}, least {as_text(least)} "
      + "at {at}, goal met at {kept.count(house => house.1[d] >= goal)}"
    rows.insert(rows.count(row => row.1 >= mean), (d, mean, margin, line))
  }

  var expected = rows.map(row => row.3)
  for i, a in rows {
    for j, b in rows {
      if i < j and a.1 - a.2 <= b.1 + b.2 { expected.push("too close to call: d{a.0} and d{b.0}") }
    }
  }

  expect printed(street, Decibels.units(goal)) == expected
}
