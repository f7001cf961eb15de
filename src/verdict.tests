fn judge_one_band(band: bands.Band, reduced: F64) -> Verdict {
  var energies = [1.0; band_count]
  energies[band] = reduced
  judge(Measures { energies: [1.0; band_count], level: 0.0 }, Measures { energies, level: 0.0 }, 1)
}

// One decibel is a ratio of 1.258925, or 0.794328.
test "any one band that's just outside the tolerance makes a response unfit" {
  band = each(0..band_count)
  expect judge_one_band(band, each(1.0, 1.2589, 0.7944)).is_fit()
  expect not judge_one_band(band, each(1.259, 0.7943)).is_fit()
}

test "so does the traffic alone" {
  original = Measures { energies: [1.0; band_count], level: 0.0 }
  expect judge(original, Measures { ..original, level: each(1.0, -1.0) }, 1).is_fit()
  expect not judge(original, Measures { ..original, level: each(1.01, -1.01, none) }, 1).is_fit()
}

test "a band that's silent, or can't be measured, is unfit" {
  expect not judge_one_band(2, each(0.0, F64.infinity(), F64.nan())).is_fit()
}

expect judge_one_band(1, 0.5).band_deviations == [0, -3.02, 0, 0, 0]

expect judge_one_band(1, 1.1).summary()
  == "fit: every band is within 0.42 dB, and traffic within 0.00 dB(A)"

expect judge_one_band(1, 0.5).summary()
  == "UNFIT: 160-450 Hz is off by 3.02 dB, and the tolerance is 1.00 dB"

test "the words go by the verdict, whatever its tolerance" (tolerance: Tolerance, band: Band) {
  var deviations: [Deviation; band_count] = [0; band_count]
  sign = each(1, -1)
  deviations[band] = tolerance * sign
  expect Verdict { tolerance, band_deviations: deviations, traffic: none }.summary()
    == "fit: every band is within {tolerance} dB"

  off = tolerance + 0.01
  deviations[band] = off * sign
  expect Verdict { tolerance, band_deviations: deviations, traffic: none }.summary()
    == "UNFIT: {bands.name(band)} is off by {off} dB, and the tolerance is {tolerance} dB"
}

test "traffic is held to the tolerance too, but a band that's outside it is named first" (
  tolerance: Tolerance,
) {
  (sign, off) = (each(1, -1), tolerance + 0.01)
  var judged = Verdict { tolerance, band_deviations: [0, 0.01, 0, 0, 0], traffic: tolerance * sign }
  expect judged.summary()
    == "fit: every band is within 0.01 dB, and traffic within {tolerance} dB(A)"

  judged.traffic = off * sign
  expect judged.summary()
    == "UNFIT: traffic is off by {off} dB(A), and the tolerance is {tolerance} dB"
  expect judged.largest_deviation() == off

  (judged.band_deviations[1], judged.traffic) = (off, 300)
  expect judged.summary()
    == "UNFIT: 160-450 Hz is off by {off} dB, and the tolerance is {tolerance} dB"
}

expect [0.124, 0.125, -0.125, -0.004, 400.0, -400.0].map(off => traffic_deviation(1.0, 1.0 + off))
  == [0.12, 0.13, -0.13, 0, 300, -300]

expect traffic_deviation(none, 0.0) == 300 and traffic_deviation(0.0, none) == -300
