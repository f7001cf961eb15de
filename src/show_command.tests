// These run `echotaps show` on a simulated machine, which scenes.tests sets up.

import server/scenarios { CommandResult, run_command, write_file }
import ./scenes { OlderFile, saved, trouble, with_responses }
import ./verdict { Verdict }

test "show prints the verdict and the taps" with scenarios {
  with_responses(() => {
    _ = run_command("reduce open.wav --out taps")
    expected = """
      fit: every band is within 0.00 dB, and traffic within 0.00 dB(A)
      first arrival: sample 2 at 8000 Hz
      early arrivals: 2
      tail: 0 taps sharing 0 gains
      energy against the original, with a tolerance of 1.00 dB:
        below 160 Hz     0.00 dB
        160-450 Hz       0.00 dB
        450-1250 Hz      0.00 dB
        1250-3550 Hz     0.00 dB
        above 3550 Hz    0.00 dB
        traffic          0.00 dB(A)
      arrival, sharp, gain 0.5: +2
      arrival, sharp, gain 0.25: +4

      """

    expect run_command("show taps/open.taps --list") == CommandResult { stdout: expected }
    expect run_command("show open.wav")
      == trouble("open.wav: it isn't a file of taps that this version can read")
  })
}

test "show says which way each band and the traffic are off" with scenarios {
  with_responses(() => {
    _ = run_command("reduce open.wav --out .")
    judged = Verdict { tolerance: 2, band_deviations: [-1.5, 0.25, 0, -0.01, 2], traffic: -1.25 }
    write_file("open.taps", packing.pack(Reduced { ..saved("open.taps"), verdict: judged }))
    expect run_command("show open.taps").stdout.lines().last_items(7) == [
      "energy against the original, with a tolerance of 2.00 dB:",
      "  below 160 Hz    -1.50 dB",
      "  160-450 Hz       0.25 dB",
      "  450-1250 Hz      0.00 dB",
      "  1250-3550 Hz    -0.01 dB",
      "  above 3550 Hz    2.00 dB",
      "  traffic         -1.25 dB(A)",
    ]
  })
}

test "show lists each tap of the tail, and exits with 1 if they're unfit" with scenarios {
  with_responses(() => {
    _ = run_command("reduce dense.wav --out taps --taps 3")
    result = run_command("show taps/dense.taps --list")
    expect result.exit_code == 1 and result.stdout.starts_with("UNFIT")

    taps = saved("taps/dense.taps").taps
    tap = taps.tail[1].taps[0]
    expect result.stdout.ends_with(
      ": {if tap.is_negative { "-" } else { "+" }}{taps.first_at + tap.delay}\n"
    )
  })
}

test "an older file is shown as it is, with no traffic" with scenarios {
  with_responses(() => {
    write_file("wall.taps", OlderFile.eighth.bytes())
    result = run_command("show wall.taps")
    expect result.exit_code == 0 and result.stderr == ""
    lines = result.stdout.lines()
    expect lines[0] == "fit: every band is within 0.00 dB"
    expect lines.last() == "  above 3550 Hz    0.00 dB"
  })
}

test "a damaged file is refused" with scenarios {
  with_responses(() => {
    write_file("broken.taps", "ETAP\u{2}this is not what was saved\n")
    expect run_command("show broken.taps") == trouble("broken.taps: the file of taps is damaged")
  })
}
