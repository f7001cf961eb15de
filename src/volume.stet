// What --gain does, and when a filtered sound is too loud or too faint.

import ./decibels { Decibels }
import ./dither
import ./playback { Played }

pub type Volume = Decibels where -200 <= it <= 200, "has to be from -200 to 200 dB"

pub fn gain_for(volume: Decibels) -> F32 { F32(F64(10).pow(F64(volume.units) / 2000.0)) }

// Says why a sound can't be saved as floats, if it can't. It's played in floats even for 16 bits.
pub fn refusal_in_floats(played: Played) -> Text? {
  if not played.strength.energy.is_finite() {
    return "the filtered sound would be too loud for 32-bit floats"
  }

  // The gain comes after the taps, so it can't bring back the precision that they've lost.
  least = F32.smallest_normal()
  if played.peak_before_gain < least or played.strength.peak < least {
    return "the filtered sound would be too faint for 32-bit floats"
  }

  none
}

// Says why a sound that floats can hold can't be saved in 16 bits, if it can't.
pub fn refusal_in_16_bits(played: Played, volume: Volume) -> Text? {
  claim if not played.strength.peak.is_nan() {
    (result is none) == (32.0 / 32_768.0 <= played.strength.peak <= 32_766.0 / 32_768.0)
  }

  peak = played.strength.peak
  if peak < dither.min_peak { return "the filtered sound would be too faint for 16 bits" }
  if peak <= dither.max_peak { return none }
  excess = excess_in_16_bits(played.peak_before_gain, volume)
  "the filtered sound would be too loud for 16 bits: lower --gain by {excess} dB for all designs"
}

// Returns the fewest whole decibels to take off. It tries each as the next run would, since a
// logarithm of the peak can be one off where the gain's rounding decides.
fn excess_in_16_bits(peak_before_gain: F32, volume: Volume) -> Int {
  for excess in 0..800 {  // The largest float is 771 dB over full scale.
    gain = gain_for(volume - Decibels.units(100 * excess))
    if peak_before_gain * gain <= dither.max_peak { return excess }
  }

  panic("no finite float is that far over full scale")
}

// Floats can hold a sound that's over full scale, so that only gets a warning.
pub fn clipping_warning(peak: F32) -> Text? {
  if peak <= 1.0 { return none }
  excess = (2.0 * decibels.of_ratio(F64(peak))).ceil()
  "a player would clip it: lower --gain by {excess} dB for all designs"
}
