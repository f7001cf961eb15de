// These run `echotaps filter` on a simulated machine, which scenes.tests sets up.

import file_details
import server/scenarios { CommandResult, read_file_bytes, run_command, write_file }
import ./bands
import ./decibels { Decibels }
import ./fixtures { decode, float_file, integer_file }
import ./scenes {
  OlderFile, dither_trouble, fit, flagged, heard, one_tap, printed, saved, trouble, with_responses,
  write_unfinished_and_noted,
}

// There are two sounds, the taps of the open response and the wall's, and two plain designs that
// only turn a sound down.
fn with_designs(scene: fn()) {
  with_responses(() => {
    write_file("cars.wav", float_file([0.5]))
    write_file("traffic.wav", float_file([0.5, 0.125, 0.75, 0.1875]))
    _ = run_command("reduce open.wav wall.wav --out .")
    write_file("half.taps", one_tap(0.5))
    write_file("eighth.taps", one_tap(0.125))
    scene()
  })
}

fn too_loud(design: Str, excess: Int, lines: [Str] = []) -> CommandResult {
  advice = "lower --gain by {excess} dB for all designs"
  trouble("{design}: the filtered sound would be too loud for 16 bits: {advice}", lines)
}

fn too_faint(design: Str, lines: [Str] = []) -> CommandResult {
  trouble("{design}: the filtered sound would be too faint for 16 bits", lines)
}

// Designs, the sound's samples, and cores.
test plan_cores {
  8, 10 * least_share, 4 => CorePlan { played_alone: 8, cores_each: 4 }
  7, 10 * least_share, 4 => CorePlan { played_alone: 4, cores_each: 4 }
  7, 3 * least_share, 4  => CorePlan { played_alone: 4, cores_each: 3 }
  7, 2 * least_share, 4  => CorePlan { played_alone: 7, cores_each: 2 }
  1, 1, 4                => CorePlan { played_alone: 0, cores_each: 1 }
}

// What's played.

test "filter keeps all designs on one scale, together or apart" with scenarios {
  with_designs(() => {
    expect run_command("filter cars.wav open.taps wall.taps --out both")
      == printed(["open.heard.wav: -5.05 dB", "wall.heard.wav: -17.09 dB"])
    expect heard("both/open.heard.wav")[..6] == [0.0, 0.0, 0.25, 0.0, 0.125, 0.0]
    expect heard("both/wall.heard.wav")[..6] == [0.0, 0.0, 0.0, 0.0625, 0.0, 0.03125]

    _ = run_command("filter cars.wav wall.taps --out alone")
    expect heard("alone/wall.heard.wav") == heard("both/wall.heard.wav")
  })
}

test "a filtered sound has the rate of the sound that it's made from" with scenarios {
  with_designs(() => {
    var design = saved("open.taps")
    design.taps.rate = each(8000, 44_100)
    write_file("open.taps", packing.pack(design))
    write_file("cars.wav", float_file([0.5], design.taps.rate))
    expect run_command("filter cars.wav open.taps --out .").exit_code == 0
    expect read_file_bytes("open.heard.wav").map(file => decode(file).rate) == design.taps.rate
  })
}

test "a gain applies to every design, and one that's over full scale isn't turned down"
    with scenarios {
  with_designs(() => {
    expect run_command("filter cars.wav open.taps wall.taps --out loud --gain 20").stdout.lines()
      == [
        "open.heard.wav: 14.95 dB, and a player would clip it: lower --gain by 8 dB for all designs",
        "wall.heard.wav: 2.91 dB",
      ]

    expect heard("loud/open.heard.wav")[2] == 2.5 and heard("loud/wall.heard.wav")[3] == 0.625
  })
}

test "filter plays a sound that's only one step high" with scenarios {
  with_designs(() => {
    write_file("cars.wav", integer_file(each(16, 24, 32), [0, 1]))
    expect run_command("filter cars.wav open.taps --out .") == printed(["open.heard.wav: -5.05 dB"])
  })
}

test "a sound whose header was never finished is played as far as it says" with scenarios {
  with_designs(() => {
    write_unfinished_and_noted()
    for sound in ["unfinished", "noted"] {
      expect run_command("filter {sound}.wav open.taps --out {sound}").exit_code == 0
    }

    expect heard("unfinished/open.heard.wav") == heard("noted/open.heard.wav")
  })
}

test "an older file is played as it is" with scenarios {
  with_responses(() => {
    write_file("half.taps", OlderFile.half.bytes())
    write_file("eighth.taps", OlderFile.eighth.bytes())
    write_file("traffic.wav", float_file([0.5, 0.5, 0.125, 0.5], 16_450))
    write_file("heard/half.heard.wav", float_file([0.125], 16_450))
    expect run_command("filter traffic.wav half.taps eighth.taps --out heard --bits 16 --gain 20")
      == too_loud("half.taps", 8, ["eighth.heard.wav: 1.94 dB"])
    expect read_file_bytes("heard/half.heard.wav") is none
  })
}

// Unfit designs.

test "an unfit design isn't played, even from an earlier run, and the others are" with scenarios {
  with_designs(() => {
    _ = run_command("reduce dense.wav --out .")
    expect run_command("filter cars.wav dense.taps --out heard").exit_code == 0

    _ = run_command("reduce dense.wav --out . --taps 2")
    result = run_command("filter cars.wav dense.taps open.taps --out heard")
    expect result.exit_code == 1 and result.stdout.starts_with("dense.heard.wav: not made, UNFIT: ")
    expect read_file_bytes("heard/dense.heard.wav") is none
    expect heard("heard/open.heard.wav")[2] == 0.25
  })
}

test "filter holds each design to its own tolerance or the file's, whichever is smaller"
    with scenarios {
  set_time_limit(120s)
  with_responses(() => {
    // Each gets one tap and is judged by 4 dB, which the pair meets and the twin doesn't.
    (first, gap) = (List.filled(3, F32(0)) + [0.5], List.filled(6, F32(0)))
    write_file("click.wav", float_file(first))
    write_file("pair.wav", float_file(first + gap + [0.125]))
    write_file("twin.wav", float_file(first + gap + [0.5]))
    expect run_command("reduce click.wav pair.wav twin.wav --out t --taps 1 --tolerance 4")
      == flagged([
        "click.taps: 1 taps in 27 bytes, {fit()}",
        "pair.taps: 1 taps in 28 bytes, {fit(1.73, 0.22)}",
        "twin.taps: 1 taps in 33 bytes, UNFIT: below 160 Hz is off by 5.69 dB, and the tolerance is 4.00 dB",
      ])

    command = "filter click.wav t/click.taps t/pair.taps"
    (click, pair) = ("click.heard.wav: -6.02 dB", "pair.heard.wav: -6.02 dB")
    expect run_command("{command} t/twin.taps --out h") == flagged([
      click,
      "pair.heard.wav: not made, UNFIT: below 160 Hz is off by 1.73 dB, and the tolerance is 1.00 dB",
      "twin.heard.wav: not made, UNFIT: below 160 Hz is off by 5.69 dB, and the tolerance is 1.00 dB",
    ])

    expect run_command("{command} --out h --tolerance 1.73") == printed([click, pair])
    expect run_command("{command} t/twin.taps --out h --tolerance 20") == flagged([
      click,
      pair,
      "twin.heard.wav: not made, UNFIT: below 160 Hz is off by 5.69 dB, and the tolerance is 4.00 dB",
    ])
  })
}

test "a design is played up to the smaller tolerance, and past it in any band its sound is removed"
    with scenarios {
  set_time_limit(120s)
  with_designs(() => {
    (in_file, asked) = each((verdict.Tolerance(20), "0.5"), (verdict.Tolerance(0.5), "20"))
    command = "filter cars.wav open.taps --out . --tolerance {asked}"
    sign = each(1, -1)
    var design = saved("open.taps")
    for band in 0..bands.band_count {
      design.verdict = verdict.Verdict { tolerance: in_file, band_deviations: [0; 5], traffic: 0 }
      design.verdict.band_deviations[band] = Decibels.units(50 * sign)
      write_file("open.taps", packing.pack(design))
      expect run_command(command) == printed(["open.heard.wav: -5.05 dB"])

      design.verdict.band_deviations[band] = Decibels.units(51 * sign)
      write_file("open.taps", packing.pack(design))
      expect run_command(command) == flagged([
        "open.heard.wav: not made, UNFIT: {bands.name(band)} is off by 0.51 dB, and the tolerance is 0.50 dB",
      ])

      expect read_file_bytes("open.heard.wav") is none
      expect saved("open.taps") == design
    }
  })
}

test "a tolerance out of range is refused" with scenarios {
  with_responses(() => {
    _ = run_command("reduce open.wav --out .")
    for tolerance in ["0", "20.01"] {
      result = run_command("filter open.wav open.taps --out . --tolerance {tolerance}")
      expect result.exit_code == 2 and result.stderr.contains("from 0.01 to 20 dB")
    }
  })
}

// What's refused.

test "filter refuses what it can't play truly" with scenarios {
  with_designs(() => {
    write_file("fast.wav", float_file([0.5], 16_000))
    expect run_command("filter fast.wav open.taps --out heard")
      == trouble("open.taps: it's for 8000 Hz, but the sound is at 16000 Hz")

    write_file("quiet.wav", float_file([0.0]))
    expect run_command("filter quiet.wav open.taps --out heard")
      == trouble("quiet.wav: it's silent")

    write_file("huge.wav", float_file([3e38]))
    expect run_command("filter huge.wav open.taps --out heard --gain 20")
      == trouble("open.taps: the filtered sound would be too loud for 32-bit floats")

    var late = saved("open.taps")
    late.taps.first_at = wav.max_samples
    write_file("late.taps", packing.pack(late))
    expect run_command("filter cars.wav late.taps --out heard")
      == trouble("late.taps: the filtered sound would be too long for a WAV file")
    expect read_file_bytes("heard/open.heard.wav") is none
      and read_file_bytes("heard/late.heard.wav") is none
  })
}

test "a sound that would come out as silence is refused" with scenarios {
  with_designs(() => {
    write_file("faint.wav", float_file([F32(1).ldexp(-125)]))
    expect run_command("filter faint.wav half.taps --out quiet --gain=-200")
      == trouble("half.taps: the filtered sound would be too faint for 32-bit floats")
    expect read_file_bytes("quiet/half.heard.wav") is none
  })
}

test "at any height and gain, a sound gets its true level, or is refused if floats can't hold it"
    with scenarios {
  set_time_limit(120s)
  with_designs(() => {
    gain = each(-200, 0, 200)
    least = F64(1).ldexp(-126)

    // These span the floats. With no gain, the last three come out at the limit or just under it.
    heights = List.filled_by(13, i => F64(1).ldexp(23 * i - 149))
      + [2.0 * least, -2.0 * least, 1.999999 * least]
    for height in heights {
      write_file("cars.wav", float_file([F32(height)]))
      write_file("open.heard.wav", float_file([0.5]))
      result = run_command("filter cars.wav open.taps --out . --gain={gain}")

      // The taps come before the gain, which can't bring back the precision that they've lost.
      before_gain = F64(F32(0.5 * height.abs()))
      peak = before_gain * F64(10).pow(F64(gain) / 20.0)
      if least <= before_gain and least <= peak <= F64(F32.max_value()) {
        expect result.exit_code == 0
        expect result.stdout.starts_with("open.heard.wav: {(F64(gain) - 5.05).to_fixed(2)} dB")
      } else {
        way = if peak > F64(F32.max_value()) { "loud" } else { "faint" }
        expect result
          == trouble("open.taps: the filtered sound would be too {way} for 32-bit floats")
        expect read_file_bytes("open.heard.wav") is none
      }
    }
  })
}

// Sounds in 16 bits.

test "--bits is 16 or 32" with scenarios {
  with_designs(() => {
    for bits in ["24", "8", "0", "64", "-16", "16.0", "many"] {
      result = run_command("filter traffic.wav half.taps --out heard --bits {bits}")
      expect result.exit_code == 2 and result.stdout == "" and result.stderr.contains("--bits")
    }
  })
}

test "in 16 bits, the level is still the floats', and what's under a step is dithered"
    with scenarios {
  with_designs(() => {
    write_file("swell.wav", float_file(List.filled(127, F32(1).ldexp(-21)) + [0.75]))
    expect run_command("filter swell.wav half.taps eighth.taps --out heard --bits 16")
      == printed(["half.heard.wav: -6.02 dB", "eighth.heard.wav: -18.06 dB"])
    expect run_command("reduce heard/half.heard.wav --out back --onset-db 140")
      == dither_trouble("heard/half.heard.wav")
  })
}

test "a 16-bit sound follows its floats, and is silent before the first arrival" with scenarios {
  set_time_limit(120s)
  with_designs(() => {
    // That's in the second piece that filter writes.
    var design = saved("open.taps")
    design.taps.first_at = 33_000
    write_file("open.taps", packing.pack(design))
    write_file("cars.wav", float_file([0.7, -0.9, 0.001]))
    expect run_command("filter cars.wav open.taps --gain 3 --out small --bits 16")
      == run_command("filter cars.wav open.taps --gain 3 --out large")

    (small, large) = (heard("small/open.heard.wav"), heard("large/open.heard.wav"))
    file = read_file_bytes("small/open.heard.wav") else panic("it was saved")
    expect file.starts_with(wav.header(8000, large.size, 16)) and file.size == 44 + 2 * large.size
    expect small[..33_000].all(sample => sample == 0.0)
    for i in 33_000..large.size {
      expect (F64(small[i]) - F64(large[i])).abs() * 32_768.0 <= 1.5
    }
  })
}

test "a design that 16 bits can't hold doesn't stop the others" with scenarios {
  set_time_limit(120s)
  with_designs(() => {
    both = "half.taps eighth.taps --out heard"
    expect run_command("filter traffic.wav {both} --bits 16 --gain 12")
      == too_loud("half.taps", 4, ["eighth.heard.wav: -6.06 dB"])
    expect run_command("filter traffic.wav {both} --bits 32 --gain 12") == printed([
      "half.heard.wav: 5.98 dB, and a player would clip it: lower --gain by 4 dB for all designs",
      "eighth.heard.wav: -6.06 dB",
    ])

    write_file("full.wav", float_file([2.0, 0.5]))
    expect run_command("filter full.wav {both} --bits 16")
      == too_loud("half.taps", 1, ["eighth.heard.wav: -18.06 dB"])
    write_file("edge.wav", float_file([1.0 / 512.0, 1.0 / 2048.0]))
    expect run_command("filter edge.wav {both} --bits 16")
      == too_faint("eighth.taps", ["half.heard.wav: -6.02 dB"])
  })
}

test "16 bits take a peak from 32 to 32766 steps, and any other has its earlier sound removed"
    with scenarios {
  set_time_limit(120s)
  with_designs(() => {
    command = "filter edge.wav half.taps --out . --bits 16"
    sign: F32 = each(1.0, -1.0)
    for (steps, beyond, refusal) in [
      (F32(32), F32(0), too_faint("half.taps")),
      (F32(32_766), F32.infinity(), too_loud("half.taps", 1)),
    ] {
      write_file("edge.wav", float_file([sign * steps / 16_384.0]))
      expect run_command(command) == printed(["half.heard.wav: -6.02 dB"])
      expect (heard("half.heard.wav")[0] * 32_768.0 - sign * steps).abs() <= 1.0

      write_file("edge.wav", float_file([sign * steps.nextafter(beyond) / 16_384.0]))
      expect run_command(command) == refusal
      expect read_file_bytes("half.heard.wav") is none
    }
  })
}

test "the floats' refusals come first in 16 bits, and an unfit design's sound is still removed"
    with scenarios {
  set_time_limit(120s)
  with_designs(() => {
    options = "half.taps --out . --bits 16"
    write_file("huge.wav", float_file([3e38]))
    write_file("tiny.wav", float_file([F32.smallest_normal()]))
    expect run_command("filter huge.wav {options}") == too_loud("half.taps", 764)
    expect run_command("filter huge.wav {options} --gain 20")
      == trouble("half.taps: the filtered sound would be too loud for 32-bit floats")
    expect run_command("filter tiny.wav {options}")
      == trouble("half.taps: the filtered sound would be too faint for 32-bit floats")

    expect run_command("filter traffic.wav {options}").exit_code == 0
    write_file("half.taps", one_tap(0.5, 2))
    expect run_command("filter huge.wav {options}").exit_code == 1
    expect read_file_bytes("half.heard.wav") is none
  })
}

// Earlier sounds.

test "trouble that isn't with a design's level leaves its earlier sound alone" with scenarios {
  with_designs(() => {
    var late = saved("open.taps")
    late.taps.first_at = wav.max_samples
    write_file("late/open.taps", packing.pack(late))
    write_file("damaged/open.taps", "not taps")
    write_file("fast.wav", float_file([0.5], 16_000))
    write_file("quiet.wav", float_file([0.0]))
    write_file("open.heard.wav", float_file([0.5]))
    for inputs in [
      "cars.wav late/open.taps",
      "cars.wav damaged/open.taps",
      "cars.wav gone/open.taps",
      "fast.wav open.taps",
      "quiet.wav open.taps",
    ] {
      expect run_command("filter {inputs} --out .").exit_code == 2
      expect heard("open.heard.wav") == [0.5]
    }
  })
}

test "a wall isn't left to be heard against no wall's sound from another gain" with scenarios {
  with_designs(() => {
    command = "filter traffic.wav half.taps eighth.taps --out phones --bits 16"
    expect run_command(command).exit_code == 0
    expect run_command("{command} --gain 20")
      == too_loud("half.taps", 12, ["eighth.heard.wav: 1.94 dB"])
    expect read_file_bytes("phones/half.heard.wav") is none
  })
}

test "at any height, gain and width, a run leaves the sounds that it would in an empty folder"
    with scenarios {
  set_time_limit(120s)
  with_designs(() => {
    options = "half.taps eighth.taps --bits {each(16, 32)} --gain={each(-200, 0, 20)}"

    // With some of the options, each height is refused for just one of the designs.
    for exponent in [-124, -90, -8, 2, 126] {
      write_file("cars.wav", float_file([F32(1).ldexp(exponent)]))
      names = ["half.heard.wav", "eighth.heard.wav"]
      for name in names { write_file("used/{name}", float_file([0.5])) }
      expect run_command("filter cars.wav {options} --out used")
        == run_command("filter cars.wav {options} --out empty{exponent}")
      for name in names {
        expect read_file_bytes("used/{name}") == read_file_bytes("empty{exponent}/{name}")
      }
    }
  })
}

test "if the disk fails, a design isn't called too loud while its earlier sound is there"
    with scenarios {
  set_time_limit(120s)
  with_designs(() => {
    write_file("heard/half.heard.wav", float_file([0.5]))
    passing = each(0..10)
    scenarios.main_host().edit_disk(disk => { disk.failing_changes = [passing] })
    result = run_command("filter traffic.wav half.taps --out heard --bits 16 --gain 20")
    if result == too_loud("half.taps", 12) {
      expect read_file_bytes("heard/half.heard.wav") is none
    } else {
      // It names the folder or the file, by which step failed.
      expect ["heard", "heard/half.heard.wav"].any(path => {
        result == trouble("{path}: the system reported an error")
      })
    }
  })
}

// Saving.

test "filter doesn't replace a response that has its output's name" with scenarios {
  with_designs(() => {
    before = read_file_bytes("open.wav")
    _ = run_command("filter cars.wav open.taps --out .")
    expect read_file_bytes("open.wav") == before
  })
}

test "no output replaces an input that's named by way of a link" with scenarios {
  with_designs(() => {
    write_file("open.heard.wav", float_file([0.5]))
    file_details.make_symlink("open.heard.wav", "latest.wav")
    expect run_command("filter latest.wav open.taps --out .")
      == trouble("latest.wav: an output would replace this input")
    expect heard("open.heard.wav") == [0.5]
  })
}

test "a link in an output's place stops the run only if it's an input" with scenarios {
  with_designs(() => {
    write_file("out/notes.txt", "")
    file_details.make_symlink("../cars.wav", "out/open.heard.wav")
    expect run_command("filter out/open.heard.wav open.taps wall.taps --out out").exit_code == 2
    expect read_file_bytes("out/wall.heard.wav") is none

    result = run_command("filter cars.wav open.taps wall.taps --out out")
    expect result.exit_code == 2 and result.stdout == "wall.heard.wav: -17.09 dB\n"
    expect heard("cars.wav") == [0.5]
  })
}

test "a filtered sound is saved whole or not at all" with scenarios {
  set_time_limit(120s)
  with_designs(() => {
    _ = run_command("filter cars.wav open.taps --out heard --gain 6")
    option = each("", "--bits 16")
    scenarios.check_all_or_nothing("filter cars.wav open.taps --out heard {option}")
  })
}
