// These run `echotaps reduce` on a simulated machine, which scenes.tests sets up.

import server/scenarios { CommandResult, read_file_bytes, run_command, write_file }
import ./fixtures { float_file, integer_file }
import ./scenes {
  dither_trouble, fit, one_tap, printed, saved, trouble, with_responses, write_unfinished_and_noted,
}

// What's saved and printed.

test "reduce saves the same taps for a response, whatever it's reduced with" with scenarios {
  with_responses(() => {
    expect run_command("reduce open.wav wall.wav --out both") == printed([
      "open.taps: 2 taps in 30 bytes, fit: every band is within 0.00 dB, and traffic within 0.00 dB(A)",
      "wall.taps: 2 taps in 30 bytes, fit: every band is within 0.00 dB, and traffic within 0.00 dB(A)",
    ])

    expect run_command("reduce wall.wav --out alone").exit_code == 0
    expect saved("alone/wall.taps") == saved("both/wall.taps")
    expect saved("both/wall.taps").taps.first_at == 3
  })
}

test "an unfit response is flagged in its line, its file and the exit code" with scenarios {
  with_responses(() => {
    result = run_command("reduce dense.wav open.wav --out taps --taps 2 --tolerance 0.5")
    expect result.exit_code == 1
    expect result.stdout.lines()[0].contains("UNFIT")
    expect saved("taps/dense.taps").verdict.tolerance == 0.5
    expect not saved("taps/dense.taps").verdict.is_fit()
  })
}

test "responses that need different tables come out in order, as each does alone" with scenarios {
  set_time_limit(120s)
  with_responses(() => {
    write_file("quick.wav", float_file([0.5, 0.25, -0.25, 0.125], 9000))
    names = ["gone", "dense", "quick", "open"]
    together = run_command("reduce {names.map(name => "{name}.wav").join(" ")} --out all --taps 2")
    var lines = ""
    for name in names[1..] {
      lines.add(run_command("reduce {name}.wav --out alone --taps 2").stdout)
      expect saved("alone/{name}.taps") == saved("all/{name}.taps")
    }

    expect together
      == CommandResult { ..trouble("gone.wav: no such file or folder"), stdout: lines }
  })
}

test "a click becomes one tap" with scenarios {
  with_responses(() => {
    write_file("half.wav", float_file([0.5]))
    write_file("eighth.wav", float_file([0.125]))
    expect run_command("reduce half.wav eighth.wav --out t") == printed([
      "half.taps: 1 taps in 26 bytes, {fit()}",
      "eighth.taps: 1 taps in 26 bytes, {fit()}",
    ])
    expect saved("t/half.taps").taps == packing.unpack(one_tap(0.5)).taps
    expect saved("t/eighth.taps").taps == packing.unpack(one_tap(0.125)).taps
  })
}

// What's refused.

test "options out of range are refused" with scenarios {
  with_responses(() => {
    for option in ["--taps 0", "--taps 5001", "--tolerance 0", "--early 2s", "--onset-db=-1"] {
      expect run_command("reduce open.wav --out taps {option}").exit_code == 2
    }

    expect read_file_bytes("taps/open.taps") is none
  })
}

test "a response that can't be reduced doesn't stop the others" with scenarios {
  with_responses(() => {
    write_file("quiet.wav", float_file([0.0]))
    write_file("notes.txt", "these aren't samples")
    result = run_command("reduce quiet.wav notes.txt gone.wav open.wav --out taps")
    expect result.exit_code == 2
    expect result.stderr.lines() == [
      "echotaps: quiet.wav: it's silent, so it has no first arrival",
      "echotaps: notes.txt: it isn't a WAV file",
      "echotaps: gone.wav: no such file or folder",
    ]

    expect saved("taps/open.taps").verdict.is_fit()
  })
}

test "a response whose header was never finished is refused, but one that ends in a note isn't"
    with scenarios {
  with_responses(() => {
    write_unfinished_and_noted()
    expect run_command("reduce unfinished.wav noted.wav --out t")
      == trouble("unfinished.wav: the WAV file holds more than its header says", [
        "noted.taps: 1 taps in 26 bytes, {fit()}",
      ])
  })
}

test "a response that would start on dither is refused, until --onset-db passes over it"
    with scenarios {
  with_responses(() => {
    write_file("noisy.wav", integer_file(16, [0, 1, 0, 1, 0, 0, 0, 0, 512], 8192))
    write_file("click.wav", integer_file(16, [0, 0, 0, 16_384], 8192))
    expect run_command("reduce noisy.wav click.wav --out t")
      == dither_trouble("noisy.wav", ["click.taps: 1 taps in 26 bytes, {fit()}"])

    expect read_file_bytes("t/noisy.taps") is none

    expect run_command("reduce noisy.wav --out t --onset-db 40 --taps 1")
      == printed(["noisy.taps: 1 taps in 26 bytes, {fit(0.04)}"])

    // Like any trouble, it leaves the earlier taps alone.
    expect run_command("reduce noisy.wav --out t") == dither_trouble("noisy.wav")
    expect saved("t/noisy.taps").taps.first_at == 8
  })
}

test "two steps are refused even with no dither, but three aren't, and nor is a float"
    with scenarios {
  with_responses(() => {
    write_file("two.wav", integer_file(24, [0, 2], 8192))
    write_file("three.wav", integer_file(24, [0, 3], 8192))
    write_file("float.wav", float_file([0.0, F32(1).ldexp(-31)]))
    expect run_command("reduce two.wav three.wav float.wav --out t") == dither_trouble("two.wav", [
      "three.taps: 1 taps in 26 bytes, {fit()}",
      "float.taps: 1 taps in 26 bytes, {fit()}",
    ])
  })
}

test "integers of any width are refused just if the first arrival is within two steps of zero"
    with scenarios {
  set_time_limit(120s)
  with_responses(() => {
    bits: u16 = each(16, 24, 32)
    full_scale = 1 << (Int(bits) - 1)
    firsts = [-full_scale, -3, -2, -1, 1, 2, 3, full_scale - 1]
    for i, first in firsts {
      write_file("{i}.wav", integer_file(bits, [0, first, 100, 1]))
    }

    _ = run_command("reduce {List.filled_by(firsts.size, i => "{i}.wav").join(" ")} --out t")
    for i, first in firsts {
      expect (read_file_bytes("t/{i}.taps") is none) == (first.abs() <= 2)
    }
  })
}

// Saving.

test "an output that can't be saved doesn't stop the others" with scenarios {
  with_responses(() => {
    _ = run_command("reduce open.wav --out taps/open.taps")
    expect run_command("reduce open.wav wall.wav --out taps")
      == trouble("taps/open.taps: it's a folder", ["wall.taps: 2 taps in 30 bytes, {fit()}"])

    expect saved("taps/wall.taps").taps.first_at == 3
  })
}

test "each output that can't be saved is reported" with scenarios {
  set_time_limit(120s)
  with_responses(() => {
    for name in ["open", "wall"] { _ = run_command("reduce open.wav --out taps/{name}.taps") }
    expect run_command("reduce open.wav wall.wav --out taps") == CommandResult {
      exit_code: 2,
      stderr: "echotaps: taps/open.taps: it's a folder\nechotaps: taps/wall.taps: it's a folder\n",
    }
  })
}

test "a file of taps is saved whole or not at all" with scenarios {
  set_time_limit(120s)
  with_responses(() => {
    _ = run_command("reduce open.wav --out taps --tolerance 2")
    scenarios.check_all_or_nothing("reduce open.wav --out taps")
  })
}
