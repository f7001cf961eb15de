// The tests that take several commands. Each command's own are beside its module, and scenes.tests
// has what they all share.

import file_details
import server/scenarios { read_file_bytes, run_command, write_file }
import ./bands
import ./decibels { Decibels }
import ./fixtures { float_file }
import ./packing
import ./plain_traffic
import ./player
import ./scenes { fit, flagged, heard, ignore_case, printed, saved, trouble, with_responses }
import ./verdict

// A weak first arrival, an echo after --early, and that echo's bounce off the ground.
fn late_echo(echo: (Size, F32), bounce: (Size, F32)) -> List<u8> {
  var response = List.filled(256, F32(0))
  (response[0], response[echo.0], response[bounce.0]) = (0.03125, echo.1, bounce.1)
  float_file(response)
}

// From one command to the next.

test "a study goes through all four commands, past the files that they can't use" with scenarios {
  set_time_limit(120s)
  with_responses(() => {
    write_file("quiet.wav", float_file([0.0, 0.0]))
    write_file("bare.wav", float_file([0.0, 0.0, 0.5, 0.0, 0.125]))
    write_file("notes.txt", "these are not samples\n")
    write_file("fence.wav", float_file([0.0, 0.0, 0.0, 0.125]))
    write_file("fast.wav", float_file([0.5], 16_384))
    reduced = run_command("reduce quiet.wav bare.wav notes.txt fence.wav gone.wav fast.wav --out t")
    expect reduced.exit_code == 2 and reduced.stderr.contains("quiet.wav: it's silent")
    expect reduced.stdout.lines() == [
      "bare.taps: 2 taps in 30 bytes, {fit()}",
      "fence.taps: 1 taps in 26 bytes, {fit()}",
      "fast.taps: 1 taps in 27 bytes, {fit()}",
    ]

    shown = run_command("show t/bare.taps --list")
    expect shown.exit_code == 0
    expect shown.stdout.lines().last_items(2)
      == ["arrival, sharp, gain 0.5: +2", "arrival, sharp, gain 0.125: +4"]

    write_file("cars.wav", float_file([0.5]))
    expect run_command("filter cars.wav t/fast.taps t/bare.taps t/fence.taps --out heard --gain=-6")
      == trouble("t/fast.taps: it's for 16384 Hz, but the sound is at 8000 Hz", [
        "bare.heard.wav: -11.76 dB",
        "fence.heard.wav: -24.06 dB",
      ])

    expect run_command("filter heard/bare.heard.wav t/bare.taps t/fence.taps --out heard")
      == trouble("heard/bare.heard.wav: an output would replace this input")

    expect run_command("compare t ./t --goal 0") == printed([
      "bare: ./t 0.00",
      "fast: ./t 0.00",
      "fence: ./t 0.00",
      "houses ranked: 3 of 3",
      "t: mean 0.00 dB(A), margin 0.10, least 0.00 at bare, goal met at 3",
      "./t: mean 0.00 dB(A), margin 0.10, least 0.00 at bare, goal met at 3",
      "too close to call: t and ./t",
    ])

    expect run_command("compare t t/") == trouble("it takes two different designs to compare")
  })
}

test "a saved verdict is what a click that's played by filter measures" with scenarios {
  set_time_limit(120s)
  with_responses(() => {
    // Its first arrival is in the second piece that filter writes.
    response = List.filled(33_000, F32(0)) + heard("dense.wav")
    write_file("far.wav", float_file(response))
    write_file("click.wav", float_file([1.0]))
    expect run_command("reduce far.wav --out .").exit_code == 0
    expect run_command("filter click.wav far.taps --out .").exit_code == 0

    click = heard("far.heard.wav")
    expect click == player.click_response(saved("far.taps").taps)
    (before, after) =
      (plain_traffic.level(response[33_000..], 8000), plain_traffic.level(click[33_000..], 8000))
    expect saved("far.taps").verdict == verdict.Verdict {
      tolerance: 1,
      band_deviations: verdict.deviations_by_band(
        bands.energies(response, 8000),
        bands.energies(click, 8000),
      ),
      traffic: Decibels.from_float(after - before, :half_up),
    }
  })
}

test "taps that change the traffic's level are unfit, or get a wider margin" with scenarios {
  set_time_limit(120s)
  with_responses(() => {
    write_file("a/near.wav", late_echo((200, 0.1875), (206, 0.15625)))
    write_file("a/far.wav", late_echo((180, 0.1875), (184, 0.1875)))
    write_file("b/near.wav", late_echo((140, 0.171875), (143, 0.15625)))
    write_file("b/far.wav", late_echo((120, 0.1875), (123, 0.15625)))
    expect run_command("reduce a/near.wav a/far.wav --out a --early 1ms") == printed([
      "near.taps: 30 taps in 97 bytes, {fit(0.01, 0.56)}",
      "far.taps: 38 taps in 136 bytes, {fit(0.20, 0.70)}",
    ])

    expect run_command("reduce b/near.wav b/far.wav --out b --early 1ms") == flagged([
      "near.taps: 50 taps in 136 bytes, {fit(0.01, 0.72)}",
      "far.taps: 26 taps in 94 bytes, UNFIT: traffic is off by 1.18 dB(A), and the tolerance is 1.00 dB",
    ])

    expect run_command("compare a b") == flagged([
      "far: b UNFIT (left out)",
      "near: b -0.59",
      "houses ranked: 1 of 2",
      "a: mean 0.00 dB(A), margin 0.66, least 0.00 at near, goal met at 0",
      "b: mean -0.59 dB(A), margin 0.82, least -0.59 at near, goal met at 0",
      "too close to call: a and b",
    ])

    expect run_command("show a/near.taps") == printed([
      fit(0.01, 0.56),
      "first arrival: sample 0 at 8000 Hz",
      "early arrivals: 1",
      "tail: 29 taps sharing 7 gains",
      "energy against the original, with a tolerance of 1.00 dB:",
      "  below 160 Hz    -0.01 dB",
      "  160-450 Hz      -0.01 dB",
      "  450-1250 Hz     -0.01 dB",
      "  1250-3550 Hz    -0.01 dB",
      "  above 3550 Hz    0.01 dB",
      "  traffic         -0.56 dB(A)",
    ])

    write_file("click.wav", float_file([0.5]))
    expect run_command("filter click.wav a/far.taps b/near.taps --out heard --tolerance 0.7")
      == flagged([
        "far.heard.wav: -11.42 dB",
        "near.heard.wav: not made, UNFIT: traffic is off by 0.72 dB(A), and the tolerance is 0.70 dB",
      ])
  })
}

// What an output may replace.

test "no output replaces another, or an input" with scenarios {
  with_responses(() => {
    expect run_command("reduce open.wav south/Open.wav --out taps")
      == trouble("Open.taps: two inputs would both be saved as this")
    for path in ["north/house.wav", "south/House.wav"] { write_file(path, float_file([0.5])) }
    expect run_command("reduce north/house.wav south/House.wav --out taps")
      == trouble("House.taps: two inputs would both be saved as this")

    write_file("odd.taps", float_file([0.5]))
    expect run_command("reduce odd.taps --out .")
      == trouble("odd.taps: an output would replace this input")

    _ = run_command("reduce open.wav --out .")
    write_file("open.heard.wav", float_file([0.5]))
    expect run_command("filter open.heard.wav open.taps --out .")
      == trouble("open.heard.wav: an output would replace this input")
  })
}

test "an input is safe from every kind of output, whatever it's called" with scenarios {
  set_time_limit(120s)
  with_responses(() => {
    ignore_case()
    _ = run_command("reduce open.wav --out .")
    var design = saved("open.taps")
    write_file("fit/öst.taps", packing.pack(design))
    design.verdict.band_deviations[0] = 5
    write_file("unfit/öst.taps", packing.pack(design))
    write_file("öst.wav", float_file([0.5]))

    (command, extension) = each(
      ("reduce öst.wav INPUT", "taps"),
      ("filter INPUT fit/öst.taps", "heard.wav"),
      ("filter INPUT unfit/öst.taps", "heard.wav"),
      ("filter öst.wav fit/öst.taps INPUT", "heard.wav"),
    )

    write_file("out/öst.{extension}", float_file([0.25]))
    output: Path = if extension == "taps" { "out/öst.taps" } else { "out/öst.heard.wav" }
    file_details.make_symlink(output, "link")
    file_details.make_symlink("link", "link-to-link")
    file_details.make_symlink("out", "folder")
    for input in [
      "out/öst.{extension}",
      "out/Öst.{extension}",
      "out/o\u{308}st.{extension}",
      "folder/öst.{extension}",
      "link",
      "link-to-link",
    ] {
      result = run_command("{command.replace("INPUT", input)} --out out")
      expect result.exit_code == 2 and result.stdout == ""
      expect read_file_bytes("out/öst.{extension}") == float_file([0.25])
    }
  })
}

test "no output replaces one whose name differs only in case or in an accent's encoding"
    with scenarios {
  with_responses(() => {
    ignore_case()
    other = each("Öst", "o\u{308}st", "O\u{308}ST")
    write_file("north/öst.wav", float_file([0.5]))
    write_file("south/{other}.wav", float_file([0.25]))
    write_file("south/ost.wav", float_file([0.25]))
    expect run_command("reduce north/öst.wav south/{other}.wav --out taps")
      == trouble("{other}.taps: two inputs would both be saved as this")
    expect run_command("reduce north/öst.wav south/ost.wav --out taps").exit_code == 0
  })
}
