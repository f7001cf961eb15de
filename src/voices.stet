// A tap sounds in one of eight voices. Each voice is a filter that runs once over the sum of its
// taps.

import ./bands { Band, Ceiling }
import ./biquads { Bank, Biquad, butterworth, lane_count, one_pole }
import ./wav { Rate }

// A voice's number is its lane in a Bank.
pub type Voice = Int where 0 <= it < lane_count

// This voice leaves a sound as it is, like a direct path or a hard reflection.
pub const sharp: Voice = 0

// Sound that bends over a wall loses its highs. These voices roll off above these frequencies.
pub const muffled: [Voice; 2] = [1, 2]
const muffled_hertz = [1000, 250]

const first_band_voice = 3

pub fn of_band(band: Band) -> Voice { first_band_voice + band }

pub fn name(voice: Voice) -> Text {
  if voice == sharp { return "sharp" }
  if voice < first_band_voice { return "muffled at {muffled_hertz[voice - 1]} Hz" }
  bands.name(voice - first_band_voice)
}

// These are steeper than the meter's filters, so that a loud band's taps don't swamp a quiet one.
pub const sections = 3

// A ceiling is for a response that has next to nothing above some frequency, as a wave simulation
// gives. It cuts off every voice there but the sharp one and the top band's.
pub fn chains(rate: Rate, ceiling: Ceiling?) -> List<List<Biquad>> {
  cut = if ceiling is some(hertz) { butterworth(:low, hertz, rate, sections) } else { [] }
  var by_voice: List<List<Biquad>> = [[]]
  for hertz in muffled_hertz { by_voice.push([one_pole(hertz, rate)] + cut) }
  by_voice.append(bands.filters(rate, sections, ceiling))
  by_voice
}

pub fn bank(rate: Rate, ceiling: Ceiling?) -> Bank { Bank.new(chains(rate, ceiling)) }

expect [0, 2, 3, 7].map(voice => name(voice))
  == ["sharp", "muffled at 250 Hz", "below 160 Hz", "above 3550 Hz"]
