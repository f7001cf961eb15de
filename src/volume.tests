import ./strength { Strength }

test "at every gain, a peak is too faint just if it's under the limit before the gain or after" {
  least = F32.smallest_normal()
  for hundredths in -20_000..=20_000 {
    gain = F32(F64(10).pow(F64(hundredths) / 2000.0))
    for before in [F32.from_bits(least.bits() - 1), least, least / gain, 2.0 * least / gain] {
      played = Played { strength: Strength.of([before * gain]), peak_before_gain: before }
      expect refusal_in_floats(played)
        == if before < least or before * gain < least {
          "the filtered sound would be too faint for 32-bit floats"
        } else {
          none
        }
    }
  }
}

test "the excess is just enough, even for a peak that it takes to the very limit" {
  for volume in -200..200 {
    gain = F32(F64(10).pow(F64(volume) / 20.0))
    edge = dither.max_peak / gain
    for peak in [edge.nextafter(0.0), edge, edge.nextafter(F32.infinity())] {
      expected = if F64(peak * gain) * 32_768.0 <= 32_766.0 { 1 } else { 2 }
      expect excess_in_16_bits(peak, Decibels.units(100 * (volume + 1))) == expected
    }
  }
}
