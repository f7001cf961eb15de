// What the commands' tests share. They run the real main on a simulated machine.

import codec
import server/scenarios { CommandResult, read_file_bytes, write_file }
import ./fixtures { chunk, decode, fading_noise, float_file, gain_of }
import ./main
import ./packing { Reduced }
import ./taps { Arrival, Taps }
import ./verdict { Deviation, Verdict }
import ./wav { Rate }

// Every scene starts with these three responses. The wall's is later than the open one, and a
// quarter as strong. The dense one is noise, which a few taps can't match.
pub fn with_responses(scene: fn()) {
  scenarios.run(main.main, autostart: false, () => {
    write_file("open.wav", float_file([0.0, 0.0, 0.5, 0.0, 0.25]))
    write_file("wall.wav", float_file([0.0, 0.0, 0.0, 0.125, 0.0, 0.0625]))
    write_file("dense.wav", float_file(fading_noise(1, 8000, [0.01; 5], [0.5; 5])))
    scene()
  })
}

// As on most laptops, names that differ in case or in how an accent is encoded are then one name.
pub fn ignore_case() {
  scenarios.main_host().edit_disk(disk => { disk.ignores_case = true })
}

// A file with one sharp tap on the first sample, which was judged by 4 dB.
pub fn one_tap(height: F64, deviation: Deviation = 0, rate: Rate = 8000) -> List<u8> {
  arrivals = [Arrival { delay: 0, voice: 0, gain: gain_of(height) }]
  taps = Taps { rate, first_at: 0, arrivals, tail: [] }
  verdict = Verdict { tolerance: 4, band_deviations: [0, 0, deviation, 0, 0], traffic: 0 }
  packing.pack(Reduced { taps, verdict })
}

// Each has one tap at 16,450 Hz, as the program saved it before it measured traffic.
pub table OlderFile | hex: Str {
  half              | "4554415001c280011300640000000000010000003f004c7b6011"
  eighth            | "4554415001c280011300640000000000010000003e000d4a7b08"
}

pub fn OlderFile.bytes(self) -> List<u8> { codec.from_hex(@hex) else panic("it's hex") }

// Both headers count the same two samples. More samples follow in one, and a note in the other.
pub fn write_unfinished_and_noted() {
  counted = float_file([0.5, 0.0])
  write_file("unfinished.wav", counted + wav.sample_bytes([0.0, 0.0, 0.0, 0.0, 0.5, 0.125]))
  write_file("noted.wav", counted + chunk("LIST", concat(["INFO", chunk("ISFT", "sim\u{0}")])))
}

pub fn saved(path: Str) -> Reduced {
  packing.unpack(read_file_bytes(path) else panic("it was saved"))
}

pub fn heard(path: Str) -> List<F32> {
  decode(read_file_bytes(path) else panic("it was saved")).samples
}

// How a command ends if it prints these lines, and all is well.
pub fn printed(lines: [Str]) -> CommandResult {
  CommandResult { stdout: lines.map(line => "{line}\n").join("") }
}

// How it ends if one of them is about something that's unfit.
pub fn flagged(lines: [Str]) -> CommandResult { CommandResult { ..printed(lines), exit_code: 1 } }

// How it ends if it reports this trouble, and prints these lines for its other files.
pub fn trouble(message: Str, lines: [Str] = []) -> CommandResult {
  CommandResult { ..printed(lines), exit_code: 2, stderr: "echotaps: {message}\n" }
}

pub fn dither_trouble(name: Str, lines: [Str] = []) -> CommandResult {
  advice = "lower --onset-db, or export it as floats"
  trouble("{name}: its first arrival can't be told from dither: {advice}", lines)
}

// The verdict on a response whose bands and traffic are off by this much at most.
pub fn fit(in_bands: Deviation = 0, in_traffic: Deviation = 0) -> Text {
  "fit: every band is within {in_bands} dB, and traffic within {in_traffic} dB(A)"
}
