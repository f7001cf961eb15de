// These run `echotaps compare` on a simulated machine, which scenes.tests sets up.

import server/scenarios { CommandResult, run_command, write_file }
import ./decibels { Decibels }
import ./fixtures { float_file }
import ./scenes {
  OlderFile, fit, flagged, ignore_case, one_tap, printed, saved, trouble, with_responses,
}

// Each has the house "a", where the wall halves the sound.
fn with_two_folders(scene: fn()) {
  with_responses(() => {
    write_file("open/a.taps", one_tap(1.0))
    write_file("wall/a.taps", one_tap(0.5))
    scene()
  })
}

// Three houses with no wall, a low one and a high one.
fn reduce_street() {
  responses: List<(Str, List<F32>)> = [
    ("0/a", [0.75]),
    ("0/b", [0.75]),
    ("0/c", [0.75]),
    ("1/a", [0.1875]),
    ("1/b", [0.125] + List.filled(6, F32(0)) + [0.03125]),
    ("1/c", [0.875]),
    ("2/a", [0.125] + List.filled(9, F32(0)) + [0.125]),
    ("2/b", [0.21875]),
    ("2/c", [0.5625]),
  ]

  for (name, samples) in responses {
    write_file("{name}.wav", float_file(List.filled(3, F32(0)) + samples, 16_384))
  }

  expect run_command("reduce 0/a.wav 0/b.wav 0/c.wav --out bare") == printed([
    "a.taps: 1 taps in 27 bytes, {fit()}",
    "b.taps: 1 taps in 27 bytes, {fit()}",
    "c.taps: 1 taps in 27 bytes, {fit()}",
  ])

  expect run_command("reduce 1/a.wav 1/b.wav 1/c.wav --out low --taps 1 --tolerance 4") == printed([
    "a.taps: 1 taps in 28 bytes, {fit()}",
    "b.taps: 1 taps in 31 bytes, {fit(1.89, 0.07)}",
    "c.taps: 1 taps in 28 bytes, {fit()}",
  ])

  expect run_command("reduce 2/a.wav 2/b.wav 2/c.wav --out high") == printed([
    "a.taps: 2 taps in 31 bytes, {fit()}",
    "b.taps: 1 taps in 27 bytes, {fit()}",
    "c.taps: 1 taps in 27 bytes, {fit()}",
  ])
}

// The lines for a street whose only house is left out.
fn left_out(house: Str) -> List<Text> { ["{house} (left out)", "houses ranked: 0 of 1"] }

// The lines for the two folders, if the wall's file has this margin.
fn ranked(margin: Decibels) -> List<Text> {
  [
    "a: wall 6.02",
    "houses ranked: 1 of 1",
    "wall: mean 6.02 dB(A), margin {margin}, least 6.02 at a, goal met at 1",
    "open: mean 0.00 dB(A), margin 0.10, least 0.00 at a, goal met at 0",
  ]
}

// The ranking.

test "compare ranks all designs on the houses where none is unfit" with scenarios {
  set_time_limit(120s)
  with_responses(() => {
    reduce_street()
    expect run_command("compare bare high") == printed([
      "a: high 13.21",
      "b: high 10.70",
      "c: high 2.50",
      "houses ranked: 3 of 3",
      "high: mean 8.80 dB(A), margin 0.10, least 2.50 at c, goal met at 2",
      "bare: mean 0.00 dB(A), margin 0.10, least 0.00 at a, goal met at 0",
    ])

    expect run_command("compare bare low high") == flagged([
      "a: low 12.04, high 13.21",
      "b: low UNFIT, high 10.70 (left out)",
      "c: low -1.34, high 2.50",
      "houses ranked: 2 of 3",
      "high: mean 7.86 dB(A), margin 0.10, least 2.50 at c, goal met at 1",
      "low: mean 5.35 dB(A), margin 0.10, least -1.34 at c, goal met at 1",
      "bare: mean 0.00 dB(A), margin 0.10, least 0.00 at a, goal met at 0",
    ])

    expect run_command("compare bare low high --tolerance 2 --goal 12.04") == printed([
      "a: low 12.04, high 13.21",
      "b: low 15.56, high 10.70",
      "c: low -1.34, high 2.50",
      "houses ranked: 3 of 3",
      "high: mean 8.80 dB(A), margin 0.10, least 2.50 at c, goal met at 1",
      "low: mean 8.75 dB(A), margin 0.73, least -1.34 at c, goal met at 2",
      "bare: mean 0.00 dB(A), margin 0.10, least 0.00 at a, goal met at 0",
      "too close to call: high and low",
    ])

    expect run_command("compare low/ high low bare/") == flagged([
      "a: high 1.17, bare -12.04",
      "b: baseline UNFIT (left out)",
      "c: high 3.84, bare 1.34",
      "houses ranked: 2 of 3",
      "high: mean 2.51 dB(A), margin 0.10, least 1.17 at a, goal met at 0",
      "low: mean 0.00 dB(A), margin 0.10, least 0.00 at a, goal met at 0",
      "bare: mean -5.35 dB(A), margin 0.10, least -12.04 at a, goal met at 0",
    ])
  })
}

test "nothing is ranked if a design has no usable file" with scenarios {
  set_time_limit(120s)
  with_responses(() => {
    reduce_street()
    write_file("junk/a.taps", "not taps\n")
    write_file("junk/d.taps", "not taps\n")
    write_file("junk/notes.txt", "hello\n")
    result = run_command("compare bare junk high")
    expect result.exit_code == 2 and result.stderr.contains("junk/d.taps: it isn't a file of")
    expect result.stdout.lines() == [
      "a: junk unusable, high 13.21 (left out)",
      "b: junk unusable, high 10.70 (left out)",
      "c: junk unusable, high 2.50 (left out)",
      "d: baseline unusable (left out)",
      "houses ranked: 0 of 4",
    ]
  })
}

test "the goal is from 0 to 40 dB, and 5 by default" with scenarios {
  with_two_folders(() => {
    for (name, decibels) in [("b", 5.0), ("c", 4.99)] {
      write_file("open/{name}.taps", one_tap(1.0))
      write_file("wall/{name}.taps", one_tap(F64(10).pow(-decibels / 20.0)))
    }

    for (option, count) in [("", 2), ("--goal 0", 3), ("--goal 40", 0)] {
      expect run_command("compare open wall {option}").stdout.lines()[4]
        == "wall: mean 5.34 dB(A), margin 0.10, least 4.99 at c, goal met at {count}"
    }

    for option in ["--goal=-0.01", "--goal 40.01"] {
      result = run_command("compare open wall {option}")
      expect result.exit_code == 2 and result.stderr.contains("from 0 to 40 dB")
    }
  })
}

test "the loudest and the faintest taps get true figures, and silent ones get none" with scenarios {
  with_two_folders(() => {
    write_file("open/a.taps", one_tap(F64(1).ldexp(127)))
    write_file("wall/a.taps", one_tap(F64(1).ldexp(-126)))
    expect run_command("compare open wall") == printed([
      "a: wall 1523.21",
      "houses ranked: 1 of 1",
      "wall: mean 1523.21 dB(A), margin 0.10, least 1523.21 at a, goal met at 1",
      "open: mean 0.00 dB(A), margin 0.10, least 0.00 at a, goal met at 0",
    ])

    expect run_command("compare wall open") == printed([
      "a: open -1523.21",
      "houses ranked: 1 of 1",
      "wall: mean 0.00 dB(A), margin 0.10, least 0.00 at a, goal met at 0",
      "open: mean -1523.21 dB(A), margin 0.10, least -1523.21 at a, goal met at 0",
    ])

    var silent = packing.unpack(one_tap(1.0))
    silent.taps.arrivals.push(packing.unpack(one_tap(-1.0)).taps.arrivals[0])
    write_file("wall/a.taps", packing.pack(silent))
    expect run_command("compare open wall")
      == trouble("wall/a.taps: its taps cancel to silence", left_out("a: wall unusable"))
  })
}

// Which files are unfit or unusable.

test "compare holds each file to its own tolerance or the file's, whichever is smaller"
    with scenarios {
  with_two_folders(() => {
    (option, limit) = each(("", 100), ("--tolerance 0.5", 50), ("--tolerance 20", 400))
    sign = each(1, -1)
    write_file("wall/a.taps", one_tap(0.5, Decibels.units(sign * limit)))
    expect run_command("compare open wall {option}") == printed(ranked(Decibels.units(limit + 10)))

    write_file("wall/a.taps", one_tap(0.5, Decibels.units(sign * (limit + 1))))
    expect run_command("compare open wall {option}") == flagged(left_out("a: wall UNFIT"))
  })
}

test "compare holds traffic to its tolerance too, and counts it in the margin" with scenarios {
  with_two_folders(() => {
    var design = packing.unpack(one_tap(0.5, 0.2))
    design.verdict.traffic = each(0.5, -0.5)
    write_file("wall/a.taps", packing.pack(design))
    expect run_command("compare open wall --tolerance 0.5") == printed(ranked(0.6))
    expect run_command("compare open wall --tolerance 0.49") == flagged(left_out("a: wall UNFIT"))
  })
}

test "every file is checked, even if its baseline has no figure" with scenarios {
  with_two_folders(() => {
    write_file("wall/a.taps", one_tap(0.5, rate: 16_000))
    write_file("open/b.taps", one_tap(1.0, 2))
    write_file("wall/b.taps", one_tap(0.5, rate: 16_000))
    write_file("wall/c.taps", one_tap(0.5)[..20])
    write_file("open/d.taps", one_tap(1.0))
    write_file("wall/d.taps", one_tap(0.5, 2, 16_000))
    write_file("open/e.taps", one_tap(1.0))
    write_file("wall/e.taps/notes.txt", "")
    result = run_command(each("compare open wall", "compare open/ wall//"))
    expect result.exit_code == 2
    expect result.stdout.lines() == [
      "a: wall unusable (left out)",
      "b: baseline UNFIT (left out)",
      "c: baseline unusable (left out)",
      "d: wall UNFIT (left out)",
      "e: wall unusable (left out)",
      "houses ranked: 0 of 5",
    ]

    expect result.stderr.lines() == [
      "echotaps: wall/a.taps: it's for 16000 Hz, but its baseline is for 8000 Hz",
      "echotaps: wall/b.taps: it's for 16000 Hz, but its baseline is for 8000 Hz",
      "echotaps: open/c.taps: no such file or folder",
      "echotaps: wall/c.taps: the file of taps is damaged",
      "echotaps: wall/e.taps: it's a folder",
    ]
  })
}

test "compare asks for an older file to be reduced again, unless it's unfit anyway" with scenarios {
  with_responses(() => {
    for folder in ["old", "older"] { write_file("{folder}/open.taps", OlderFile.half.bytes()) }
    too_old = "open.taps: it's too old to have a traffic deviation: reduce it again"
    expect run_command("compare old older") == CommandResult {
      ..printed(left_out("open: baseline unusable")),
      exit_code: 2,
      stderr: "echotaps: old/{too_old}\nechotaps: older/{too_old}\n",
    }

    var loose = saved("old/open.taps")
    loose.verdict.band_deviations[0] = 0.5
    write_file("old/open.taps", packing.pack(loose))
    write_file("new/open.taps", one_tap(1.0, rate: 16_450))
    expect run_command("compare new old")
      == trouble("old/{too_old}", left_out("open: old unusable"))
    expect run_command("compare new old --tolerance 0.49") == flagged(left_out("open: old UNFIT"))
  })
}

// Finding the designs and the houses.

test "compare needs two designs, each with a folder of houses" with scenarios {
  with_two_folders(() => {
    expect run_command("compare open").exit_code == 2
    expect run_command("compare open open// open/")
      == trouble("it takes two different designs to compare")
    expect run_command("compare open wall gone") == trouble("gone: no such file or folder")
    expect run_command("compare open/a.taps wall") == trouble("open/a.taps: it isn't a folder")

    for name in [".a.taps", ".taps", "a.TAPS", "a.taps.old", "below/a.taps"] {
      write_file("bare/{name}", one_tap(1.0))
    }

    expect run_command("compare open wall bare") == trouble("bare: it has no files of taps")
  })
}

test "houses come in the byte order of their names, and designs as they were typed" with scenarios {
  with_two_folders(() => {
    for name in ["é", "a-1", "B", "a.taps", "z\n", ".hidden"] {
      for folder in ["open", "wall"] { write_file("{folder}/{name}.taps", one_tap(1.0)) }
    }

    expect run_command("compare open wall// ./open wall").stdout.lines()[..7] == [
      "B: wall 0.00, ./open 0.00",
      "a: wall 6.02, ./open 0.00",
      "a-1: wall 0.00, ./open 0.00",
      "a.taps: wall 0.00, ./open 0.00",
      "z\u{fffd}: wall 0.00, ./open 0.00",
      "é: wall 0.00, ./open 0.00",
      "houses ranked: 6 of 6",
    ]
  })
}

test "a name that isn't UTF-8 goes by its bytes too" with scenarios {
  with_two_folders(() => {
    for name in ["é", system.decode_file_name([0x80])] {
      for folder in ["open", "wall"] { write_file("{folder}/{name}.taps", one_tap(1.0)) }
    }

    expect run_command("compare open wall").stdout.lines()[..4]
      == ["a: wall 6.02", "\u{fffd}: wall 0.00", "é: wall 0.00", "houses ranked: 3 of 3"]
  })
}

test "a house isn't counted twice on a disk that ignores case" with scenarios {
  with_two_folders(() => {
    ignore_case()
    write_file("open/b.taps", one_tap(1.0))
    write_file("wall/B.taps", one_tap(0.5))
    expect run_command("compare open wall").stdout.lines()[..4] == [
      "B: baseline unusable (left out)",
      "a: wall 6.02",
      "b: wall unusable (left out)",
      "houses ranked: 1 of 3",
    ]
  })
}
