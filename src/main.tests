// These tests run the real main on a simulated machine.

import file_details
import server/scenarios { CommandResult, read_file_bytes, run_command, write_file }
import ./bands
import ./fixtures { chunk, decode, float_file, integer_file }
import ./packing
import ./plain_traffic
import ./player
import ./scenes {
  OlderFile, dither_trouble, fit, flagged, heard, ignore_case, one_tap, printed, saved, trouble,
  with_responses, write_unfinished_and_noted,
}
import ./verdict
import ./wav

test "a sound whose header was never finished is played as far as it says" with scenarios {
  with_designs(() => {
    write_unfinished_and_noted()
    for sound in ["unfinished", "noted"] {
      expect run_command("filter {sound}.wav open.taps --out {sound}").exit_code == 0
    }

    expect heard("unfinished/open.heard.wav") == heard("noted/open.heard.wav")
  })
}

test "no output replaces another, or an input" with scenarios {
  with_responses(() => {
    expect run_command("reduce open.wav south/Open.wav --out taps")
      == trouble("Open.taps: two inputs would both be saved as this")
    write_file("odd.taps", float_file([0.5]))
    expect run_command("reduce odd.taps --out .")
      == trouble("odd.taps: an output would replace this input")

    _ = run_command("reduce open.wav --out .")
    write_file("open.heard.wav", float_file([0.5]))
    expect run_command("filter open.heard.wav open.taps --out .")
      == trouble("open.heard.wav: an output would replace this input")
  })
}

test "no output replaces an input that's named by way of a link" with scenarios {
  with_designs(() => {
    write_file("open.heard.wav", float_file([0.5]))
    file_details.make_symlink("open.heard.wav", "latest.wav")
    expect run_command("filter latest.wav open.taps --out .")
      == trouble("latest.wav: an output would replace this input")
    expect heard("open.heard.wav") == [0.5]
  })
}

test "an input is safe from every kind of output, whatever it's called" with scenarios {
  set_time_limit(120s)
  with_responses(() => {
    ignore_case()
    _ = run_command("reduce open.wav --out .")
    var design = saved("open.taps")
    write_file("fit/öst.taps", packing.pack(design))
    design.verdict.deviations[0] = 5
    write_file("unfit/öst.taps", packing.pack(design))
    write_file("öst.wav", float_file([0.5]))

    (command, extension) = each(
      ("reduce öst.wav INPUT", "taps"),
      ("filter INPUT fit/öst.taps", "heard.wav"),
      ("filter INPUT unfit/öst.taps", "heard.wav"),
      ("filter öst.wav fit/öst.taps INPUT", "heard.wav"),
    )

    write_file("out/öst.{extension}", float_file([0.25]))
    output: Path = if extension == "taps" { "out/öst.taps" } else { "out/öst.heard.wav" }
    file_details.make_symlink(output, "link")
    file_details.make_symlink("link", "link-to-link")
    file_details.make_symlink("out", "folder")
    for input in [
      "out/öst.{extension}",
      "out/Öst.{extension}",
      "out/o\u{308}st.{extension}",
      "folder/öst.{extension}",
      "link",
      "link-to-link",
    ] {
      result = run_command("{command.replace("INPUT", input)} --out out")
      expect result.exit_code == 2 and result.stdout == ""
      expect read_file_bytes("out/öst.{extension}") == float_file([0.25])
    }
  })
}

test "a link in an output's place stops the run only if it's an input" with scenarios {
  with_designs(() => {
    write_file("out/notes.txt", "")
    file_details.make_symlink("../cars.wav", "out/open.heard.wav")
    expect run_command("filter out/open.heard.wav open.taps wall.taps --out out").exit_code == 2
    expect read_file_bytes("out/wall.heard.wav") is none

    result = run_command("filter cars.wav open.taps wall.taps --out out")
    expect result.exit_code == 2 and result.stdout == "wall.heard.wav: -17.09 dB\n"
    expect heard("cars.wav") == [0.5]
  })
}

test "no output replaces one whose name differs only in case or in an accent's encoding"
    with scenarios {
  with_responses(() => {
    ignore_case()
    other = each("Öst", "o\u{308}st", "O\u{308}ST")
    write_file("north/öst.wav", float_file([0.5]))
    write_file("south/{other}.wav", float_file([0.25]))
    write_file("south/ost.wav", float_file([0.25]))
    expect run_command("reduce north/öst.wav south/{other}.wav --out taps")
      == trouble("{other}.taps: two inputs would both be saved as this")
    expect run_command("reduce north/öst.wav south/ost.wav --out taps").exit_code == 0
  })
}

test "a tolerance out of range is refused" with scenarios {
  with_responses(() => {
    _ = run_command("reduce open.wav --out .")
    for tolerance in ["0", "20.01"] {
      result = run_command("filter open.wav open.taps --out . --tolerance {tolerance}")
      expect result.exit_code == 2 and result.stderr.contains("from 0.01 to 20 dB")
    }
  })
}

fn with_designs(scene: fn()) {
  with_responses(() => {
    _ = run_command("reduce open.wav wall.wav --out .")
    write_file("cars.wav", float_file([0.5]))
    scene()
  })
}

test "filter keeps all designs on one scale, together or apart" with scenarios {
  with_designs(() => {
    expect run_command("filter cars.wav open.taps wall.taps --out both")
      == printed(["open.heard.wav: -5.05 dB", "wall.heard.wav: -17.09 dB"])
    expect heard("both/open.heard.wav")[..6] == [0.0, 0.0, 0.25, 0.0, 0.125, 0.0]
    expect heard("both/wall.heard.wav")[..6] == [0.0, 0.0, 0.0, 0.0625, 0.0, 0.03125]

    _ = run_command("filter cars.wav wall.taps --out alone")
    expect heard("alone/wall.heard.wav") == heard("both/wall.heard.wav")
  })
}

test "a filtered sound has the rate of the sound that it's made from" with scenarios {
  with_designs(() => {
    var design = saved("open.taps")
    design.taps.rate = each(8000, 44_100)
    write_file("open.taps", packing.pack(design))
    write_file("cars.wav", float_file([0.5], design.taps.rate))
    expect run_command("filter cars.wav open.taps --out .").exit_code == 0
    expect read_file_bytes("open.heard.wav").map(file => decode(file).rate) == design.taps.rate
  })
}

test "a gain applies to every design, and one that's over full scale isn't turned down"
    with scenarios {
  with_designs(() => {
    expect run_command("filter cars.wav open.taps wall.taps --out loud --gain 20").stdout.lines()
      == [
        "open.heard.wav: 14.95 dB, and a player would clip it: lower --gain by 8 dB for all designs",
        "wall.heard.wav: 2.91 dB",
      ]

    expect heard("loud/open.heard.wav")[2] == 2.5 and heard("loud/wall.heard.wav")[3] == 0.625
  })
}

test "an unfit design isn't played, even from an earlier run, and the others are" with scenarios {
  with_designs(() => {
    _ = run_command("reduce dense.wav --out .")
    expect run_command("filter cars.wav dense.taps --out heard").exit_code == 0

    _ = run_command("reduce dense.wav --out . --taps 2")
    result = run_command("filter cars.wav dense.taps open.taps --out heard")
    expect result.exit_code == 1 and result.stdout.starts_with("dense.heard.wav: not made, UNFIT: ")
    expect read_file_bytes("heard/dense.heard.wav") is none
    expect heard("heard/open.heard.wav")[2] == 0.25
  })
}

// Each has one tap and is judged by 4 dB, which the pair meets and the twin doesn't.
fn with_loose_designs(scene: fn()) {
  with_responses(() => {
    click: List<F32> = [0.0, 0.0, 0.0, 0.5]
    gap = List.filled(6, F32(0))
    write_file("click.wav", float_file(click))
    write_file("pair.wav", float_file(click + gap + [0.125]))
    write_file("twin.wav", float_file(click + gap + [0.5]))
    expect run_command("reduce click.wav pair.wav twin.wav --out t --taps 1 --tolerance 4")
      == flagged([
        "click.taps: 1 taps in 27 bytes, {fit()}",
        "pair.taps: 1 taps in 28 bytes, {fit(1.73, 0.22)}",
        "twin.taps: 1 taps in 33 bytes, UNFIT: below 160 Hz is off by 5.69 dB, and the tolerance is 4.00 dB",
      ])

    scene()
  })
}

test "filter holds each design to its own tolerance or the file's, whichever is smaller"
    with scenarios {
  set_time_limit(120s)
  with_loose_designs(() => {
    command = "filter click.wav t/click.taps t/pair.taps"
    (click, pair) = ("click.heard.wav: -6.02 dB", "pair.heard.wav: -6.02 dB")
    expect run_command("{command} t/twin.taps --out h") == flagged([
      click,
      "pair.heard.wav: not made, UNFIT: below 160 Hz is off by 1.73 dB, and the tolerance is 1.00 dB",
      "twin.heard.wav: not made, UNFIT: below 160 Hz is off by 5.69 dB, and the tolerance is 1.00 dB",
    ])

    expect run_command("{command} --out h --tolerance 1.73") == printed([click, pair])
    expect run_command("{command} t/twin.taps --out h --tolerance 20") == flagged([
      click,
      pair,
      "twin.heard.wav: not made, UNFIT: below 160 Hz is off by 5.69 dB, and the tolerance is 4.00 dB",
    ])
  })
}

test "a design is played up to the smaller tolerance, and past it in any band its sound is removed"
    with scenarios {
  set_time_limit(120s)
  with_designs(() => {
    (in_file, asked) = each((verdict.Tolerance(20), "0.5"), (verdict.Tolerance(0.5), "20"))
    command = "filter cars.wav open.taps --out . --tolerance {asked}"
    sign = each(1, -1)
    var design = saved("open.taps")
    for band in 0..bands.band_count {
      design.verdict = verdict.Verdict { tolerance: in_file, deviations: [0; 5], traffic: 0 }
      design.verdict.deviations[band] = verdict.Decibels.units(50 * sign)
      write_file("open.taps", packing.pack(design))
      expect run_command(command) == printed(["open.heard.wav: -5.05 dB"])

      design.verdict.deviations[band] = verdict.Decibels.units(51 * sign)
      write_file("open.taps", packing.pack(design))
      expect run_command(command) == flagged([
        "open.heard.wav: not made, UNFIT: {bands.name(band)} is off by 0.51 dB, and the tolerance is 0.50 dB",
      ])

      expect read_file_bytes("open.heard.wav") is none
      expect saved("open.taps") == design
    }
  })
}

test "filter plays a sound that's only one step high" with scenarios {
  with_designs(() => {
    write_file("cars.wav", integer_file(each(16, 24, 32), [0, 1]))
    expect run_command("filter cars.wav open.taps --out .") == printed(["open.heard.wav: -5.05 dB"])
  })
}

test "filter refuses what it can't play truly" with scenarios {
  with_designs(() => {
    write_file("fast.wav", float_file([0.5], 16_000))
    expect run_command("filter fast.wav open.taps --out heard")
      == trouble("open.taps: it's for 8000 Hz, but the sound is at 16000 Hz")

    write_file("quiet.wav", float_file([0.0]))
    expect run_command("filter quiet.wav open.taps --out heard")
      == trouble("quiet.wav: it's silent")

    write_file("huge.wav", float_file([3e38]))
    expect run_command("filter huge.wav open.taps --out heard --gain 20")
      == trouble("open.taps: the filtered sound would be too loud for 32-bit floats")

    var late = saved("open.taps")
    late.taps.first_at = wav.max_samples
    write_file("late.taps", packing.pack(late))
    expect run_command("filter cars.wav late.taps --out heard")
      == trouble("late.taps: the filtered sound would be too long for a WAV file")
    expect read_file_bytes("heard/open.heard.wav") is none
      and read_file_bytes("heard/late.heard.wav") is none
  })
}

test "trouble that isn't with a design's level leaves its earlier sound alone" with scenarios {
  with_designs(() => {
    var late = saved("open.taps")
    late.taps.first_at = wav.max_samples
    write_file("late/open.taps", packing.pack(late))
    write_file("damaged/open.taps", "not taps")
    write_file("fast.wav", float_file([0.5], 16_000))
    write_file("quiet.wav", float_file([0.0]))
    write_file("open.heard.wav", float_file([0.5]))
    for inputs in [
      "cars.wav late/open.taps",
      "cars.wav damaged/open.taps",
      "cars.wav gone/open.taps",
      "fast.wav open.taps",
      "quiet.wav open.taps",
    ] {
      expect run_command("filter {inputs} --out .").exit_code == 2
      expect heard("open.heard.wav") == [0.5]
    }
  })
}

test "a sound that would come out as silence is refused" with scenarios {
  with_loose_designs(() => {
    write_file("faint.wav", float_file([F32(1).ldexp(-125)]))
    expect run_command("filter faint.wav t/click.taps --out quiet --gain=-200")
      == trouble("t/click.taps: the filtered sound would be too faint for 32-bit floats")
    expect read_file_bytes("quiet/click.heard.wav") is none
  })
}

test "at any height and gain, a sound gets its true level, or is refused if floats can't hold it"
    with scenarios {
  set_time_limit(120s)
  with_designs(() => {
    gain = each(-200, 0, 200)
    least = F64(1).ldexp(-126)

    // These span the floats. With no gain, the last three come out at the limit or just under it.
    heights = List.filled_by(13, i => F64(1).ldexp(23 * i - 149))
      + [2.0 * least, -2.0 * least, 1.999999 * least]
    for height in heights {
      write_file("cars.wav", float_file([F32(height)]))
      write_file("open.heard.wav", float_file([0.5]))
      result = run_command("filter cars.wav open.taps --out . --gain={gain}")

      // The taps come before the gain, which can't bring back the precision that they've lost.
      before_gain = F64(F32(0.5 * height.abs()))
      peak = before_gain * F64(10).pow(F64(gain) / 20.0)
      if least <= before_gain and least <= peak <= F64(F32.max_value()) {
        expect result.exit_code == 0
        expect result.stdout.starts_with("open.heard.wav: {(F64(gain) - 5.05).to_fixed(2)} dB")
      } else {
        way = if peak > F64(F32.max_value()) { "loud" } else { "faint" }
        expect result
          == trouble("open.taps: the filtered sound would be too {way} for 32-bit floats")
        expect read_file_bytes("open.heard.wav") is none
      }
    }
  })
}

test "filter doesn't replace a response that has its output's name" with scenarios {
  with_designs(() => {
    before = read_file_bytes("open.wav")
    _ = run_command("filter cars.wav open.taps --out .")
    expect read_file_bytes("open.wav") == before
  })
}

test "a filtered sound is saved whole or not at all" with scenarios {
  set_time_limit(120s)
  with_designs(() => {
    _ = run_command("filter cars.wav open.taps --out heard --gain 6")
    option = each("", "--bits 16")
    scenarios.check_all_or_nothing("filter cars.wav open.taps --out heard {option}")
  })
}

// Each design has one tap, on the first sample. The open one halves a sound, and the wall's is 1/8.
fn with_plain_designs(scene: fn()) {
  scenarios.run(main, autostart: false, () => {
    write_file("open.wav", float_file([0.5]))
    write_file("wall.wav", float_file([0.125]))
    write_file("traffic.wav", float_file([0.5, 0.125, 0.75, 0.1875]))
    expect run_command("reduce open.wav wall.wav --out t") == printed([
      "open.taps: 1 taps in 26 bytes, {fit()}",
      "wall.taps: 1 taps in 26 bytes, {fit()}",
    ])

    scene()
  })
}

fn too_loud(design: Str, excess: Int, lines: [Str] = []) -> CommandResult {
  advice = "lower --gain by {excess} dB for all designs"
  trouble("{design}: the filtered sound would be too loud for 16 bits: {advice}", lines)
}

fn too_faint(design: Str, lines: [Str] = []) -> CommandResult {
  trouble("{design}: the filtered sound would be too faint for 16 bits", lines)
}

test "in 16 bits, the level is still the floats', and what's under a step is dithered"
    with scenarios {
  with_plain_designs(() => {
    write_file("swell.wav", float_file(List.filled(127, F32(1).ldexp(-21)) + [0.75]))
    expect run_command("filter swell.wav t/open.taps t/wall.taps --out heard --bits 16")
      == printed(["open.heard.wav: -6.02 dB", "wall.heard.wav: -18.06 dB"])
    expect run_command("reduce heard/open.heard.wav --out back --onset-db 140")
      == dither_trouble("heard/open.heard.wav")
  })
}

test "a 16-bit sound follows its floats, and is silent before the first arrival" with scenarios {
  set_time_limit(120s)
  with_designs(() => {
    // That's in the second piece that filter writes.
    var design = saved("open.taps")
    design.taps.first_at = 33_000
    write_file("open.taps", packing.pack(design))
    write_file("cars.wav", float_file([0.7, -0.9, 0.001]))
    expect run_command("filter cars.wav open.taps --gain 3 --out small --bits 16")
      == run_command("filter cars.wav open.taps --gain 3 --out large")

    (small, large) = (heard("small/open.heard.wav"), heard("large/open.heard.wav"))
    file = read_file_bytes("small/open.heard.wav") else panic("it was saved")
    expect file.starts_with(wav.header(8000, large.size, 16)) and file.size == 44 + 2 * large.size
    expect small[..33_000].all(sample => sample == 0.0)
    for i in 33_000..large.size {
      expect (F64(small[i]) - F64(large[i])).abs() * 32_768.0 <= 1.5
    }
  })
}

test "a design that 16 bits can't hold doesn't stop the others" with scenarios {
  set_time_limit(120s)
  with_plain_designs(() => {
    both = "t/open.taps t/wall.taps --out heard"
    expect run_command("filter traffic.wav {both} --bits 16 --gain 12")
      == too_loud("t/open.taps", 4, ["wall.heard.wav: -6.06 dB"])
    expect run_command("filter traffic.wav {both} --bits 32 --gain 12") == printed([
      "open.heard.wav: 5.98 dB, and a player would clip it: lower --gain by 4 dB for all designs",
      "wall.heard.wav: -6.06 dB",
    ])

    write_file("full.wav", float_file([2.0, 0.5]))
    expect run_command("filter full.wav {both} --bits 16")
      == too_loud("t/open.taps", 1, ["wall.heard.wav: -18.06 dB"])
    write_file("edge.wav", float_file([1.0 / 512.0, 1.0 / 2048.0]))
    expect run_command("filter edge.wav {both} --bits 16")
      == too_faint("t/wall.taps", ["open.heard.wav: -6.02 dB"])
  })
}

test "16 bits take a peak from 32 to 32766 steps, and any other has its earlier sound removed"
    with scenarios {
  set_time_limit(120s)
  with_plain_designs(() => {
    command = "filter edge.wav t/open.taps --out . --bits 16"
    sign: F32 = each(1.0, -1.0)
    for (steps, beyond, refusal) in [
      (F32(32), F32(0), too_faint("t/open.taps")),
      (F32(32_766), F32.infinity(), too_loud("t/open.taps", 1)),
    ] {
      write_file("edge.wav", float_file([sign * steps / 16_384.0]))
      expect run_command(command) == printed(["open.heard.wav: -6.02 dB"])
      expect (heard("open.heard.wav")[0] * 32_768.0 - sign * steps).abs() <= 1.0

      write_file("edge.wav", float_file([sign * steps.nextafter(beyond) / 16_384.0]))
      expect run_command(command) == refusal
      expect read_file_bytes("open.heard.wav") is none
    }
  })
}

test "the floats' refusals come first in 16 bits, and an unfit design's sound is still removed"
    with scenarios {
  set_time_limit(120s)
  with_plain_designs(() => {
    options = "t/open.taps --out . --bits 16"
    write_file("huge.wav", float_file([3e38]))
    write_file("tiny.wav", float_file([F32.smallest_normal()]))
    expect run_command("filter huge.wav {options}") == too_loud("t/open.taps", 764)
    expect run_command("filter huge.wav {options} --gain 20")
      == trouble("t/open.taps: the filtered sound would be too loud for 32-bit floats")
    expect run_command("filter tiny.wav {options}")
      == trouble("t/open.taps: the filtered sound would be too faint for 32-bit floats")

    expect run_command("filter traffic.wav {options}").exit_code == 0
    write_file("t/open.taps", one_tap(0.5, 2))
    expect run_command("filter huge.wav {options}").exit_code == 1
    expect read_file_bytes("open.heard.wav") is none
  })
}

test "a wall isn't left to be heard against no wall's sound from another gain" with scenarios {
  with_plain_designs(() => {
    command = "filter traffic.wav t/open.taps t/wall.taps --out phones --bits 16"
    expect run_command(command).exit_code == 0
    expect run_command("{command} --gain 20")
      == too_loud("t/open.taps", 12, ["wall.heard.wav: 1.94 dB"])
    expect read_file_bytes("phones/open.heard.wav") is none
  })
}

test "at any height, gain and width, a run leaves the sounds that it would in an empty folder"
    with scenarios {
  set_time_limit(120s)
  with_plain_designs(() => {
    options = "t/open.taps t/wall.taps --bits {each(16, 32)} --gain={each(-200, 0, 20)}"

    // With some of the options, each height is refused for just one of the designs.
    for exponent in [-124, -90, -8, 2, 126] {
      write_file("cars.wav", float_file([F32(1).ldexp(exponent)]))
      names = ["open.heard.wav", "wall.heard.wav"]
      for name in names { write_file("used/{name}", float_file([0.5])) }
      expect run_command("filter cars.wav {options} --out used")
        == run_command("filter cars.wav {options} --out empty{exponent}")
      for name in names {
        expect read_file_bytes("used/{name}") == read_file_bytes("empty{exponent}/{name}")
      }
    }
  })
}

test "if the disk fails, a design isn't called too loud while its earlier sound is there"
    with scenarios {
  set_time_limit(120s)
  with_plain_designs(() => {
    write_file("heard/open.heard.wav", float_file([0.5]))
    passing = each(0..10)
    scenarios.main_host().edit_disk(disk => { disk.failing_changes = [passing] })
    result = run_command("filter traffic.wav t/open.taps --out heard --bits 16 --gain 20")
    if result == too_loud("t/open.taps", 12) {
      expect read_file_bytes("heard/open.heard.wav") is none
    } else {
      // It names the folder or the file, by which step failed.
      expect ["heard", "heard/open.heard.wav"].any(path => {
        result == trouble("{path}: the system reported an error")
      })
    }
  })
}

test "--bits is 16 or 32" with scenarios {
  with_plain_designs(() => {
    for bits in ["24", "8", "0", "64", "-16", "16.0", "many"] {
      result = run_command("filter traffic.wav t/open.taps --out heard --bits {bits}")
      expect result.exit_code == 2 and result.stdout == "" and result.stderr.contains("--bits")
    }
  })
}

test "a saved verdict is what a click that's played by filter measures" with scenarios {
  set_time_limit(120s)
  with_responses(() => {
    // Its first arrival is in the second piece that filter writes.
    response = List.filled(33_000, F32(0)) + heard("dense.wav")
    write_file("far.wav", float_file(response))
    write_file("click.wav", float_file([1.0]))
    expect run_command("reduce far.wav --out .").exit_code == 0
    expect run_command("filter click.wav far.taps --out .").exit_code == 0

    click = heard("far.heard.wav")
    expect click == player.click_response(saved("far.taps").taps)
    in_bands = verdict.judge(bands.energies(response, 8000), bands.energies(click, 8000), 1)
    off = plain_traffic.level(click[33_000..], 8000) - plain_traffic.level(response[33_000..], 8000)
    expect saved("far.taps").verdict
      == verdict.Verdict { ..in_bands, traffic: verdict.Decibels.from_float(off, :half_up) }
  })
}

// A weak first arrival, an echo after --early, and that echo's bounce off the ground.
fn late_echo(echo: (Size, F32), bounce: (Size, F32)) -> List<u8> {
  var response = List.filled(256, F32(0))
  (response[0], response[echo.0], response[bounce.0]) = (0.03125, echo.1, bounce.1)
  float_file(response)
}

fn with_late_echoes(scene: fn()) {
  scenarios.run(main, autostart: false, () => {
    write_file("a/near.wav", late_echo((200, 0.1875), (206, 0.15625)))
    write_file("a/far.wav", late_echo((180, 0.1875), (184, 0.1875)))
    write_file("b/near.wav", late_echo((140, 0.171875), (143, 0.15625)))
    write_file("b/far.wav", late_echo((120, 0.1875), (123, 0.15625)))
    expect run_command("reduce a/near.wav a/far.wav --out a --early 1ms") == printed([
      "near.taps: 30 taps in 97 bytes, {fit(0.01, 0.56)}",
      "far.taps: 38 taps in 136 bytes, {fit(0.20, 0.70)}",
    ])

    expect run_command("reduce b/near.wav b/far.wav --out b --early 1ms") == flagged([
      "near.taps: 50 taps in 136 bytes, {fit(0.01, 0.72)}",
      "far.taps: 26 taps in 94 bytes, UNFIT: traffic is off by 1.18 dB(A), and the tolerance is 1.00 dB",
    ])

    scene()
  })
}

test "taps that change the traffic's level are unfit, or get a wider margin" with scenarios {
  set_time_limit(120s)
  with_late_echoes(() => {
    expect run_command("compare a b") == flagged([
      "far: b UNFIT (left out)",
      "near: b -0.59",
      "houses ranked: 1 of 2",
      "a: mean 0.00 dB(A), margin 0.66, least 0.00 at near, goal met at 0",
      "b: mean -0.59 dB(A), margin 0.82, least -0.59 at near, goal met at 0",
      "too close to call: a and b",
    ])

    expect run_command("show a/near.taps") == printed([
      fit(0.01, 0.56),
      "first arrival: sample 0 at 8000 Hz",
      "early arrivals: 1",
      "tail: 29 taps sharing 7 gains",
      "energy against the original, with a tolerance of 1.00 dB:",
      "  below 160 Hz    -0.01 dB",
      "  160-450 Hz      -0.01 dB",
      "  450-1250 Hz     -0.01 dB",
      "  1250-3550 Hz    -0.01 dB",
      "  above 3550 Hz    0.01 dB",
      "  traffic         -0.56 dB(A)",
    ])

    write_file("click.wav", float_file([0.5]))
    expect run_command("filter click.wav a/far.taps b/near.taps --out heard --tolerance 0.7")
      == flagged([
        "far.heard.wav: -11.42 dB",
        "near.heard.wav: not made, UNFIT: traffic is off by 0.72 dB(A), and the tolerance is 0.70 dB",
      ])
  })
}

test "an older file is played as it is" with scenarios {
  with_responses(() => {
    write_file("old/open.taps", OlderFile.half.bytes())
    write_file("wall.taps", OlderFile.eighth.bytes())
    write_file("traffic.wav", float_file([0.5, 0.5, 0.125, 0.5], 16_450))
    write_file("heard/open.heard.wav", float_file([0.125], 16_450))
    expect run_command("filter traffic.wav old/open.taps wall.taps --out heard --bits 16 --gain 20")
      == too_loud("old/open.taps", 8, ["wall.heard.wav: 1.94 dB"])
    expect read_file_bytes("heard/open.heard.wav") is none
  })
}
