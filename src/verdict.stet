// Whether a reduced response is fit for comparison.

must not panic

import ./bands { Band, PerBand, band_count }
import ./decibels { Decibels }

pub type Tolerance = Decibels where 0.01 <= it <= 20, "has to be from 0.01 to 20 dB"

// How much louder the taps are than the original. The ends of the range stand for anything beyond.
pub type Deviation = Decibels where -300 <= it <= 300

pub data Verdict {
  tolerance: Tolerance,
  band_deviations: [Deviation; band_count],
  traffic: Deviation?,  // In dB(A). An older file of taps has none.
}

pub fn Verdict.is_fit(self) -> Bool {
  claim result == is_held_within(self, @tolerance)

  @has_matching_bands()
    and if @traffic is some(traffic) { traffic.abs() <= @tolerance } else { true }
}

// Whether every band is within the tolerance. To be fit, the traffic has to be too.
pub fn Verdict.has_matching_bands(self) -> Bool {
  claim result
    == every band in 0..band_count { -@tolerance <= @band_deviations[band] <= @tolerance }

  @band_deviations.all(deviation => deviation.abs() <= @tolerance)
}

spec fn is_held_within(verdict: Verdict, limit: Decibels) -> Bool {
  (every deviation in verdict.band_deviations { -limit <= deviation <= limit })
    and if verdict.traffic is some(traffic) { -limit <= traffic <= limit }
}

// It isn't flagged as unfit, and every deviation is within this run's tolerance.
pub spec fn is_playable(verdict: Verdict, tolerance: Tolerance) -> Bool {
  verdict.is_fit() and is_held_within(verdict, tolerance)
}

// A tolerance can only be tightened, so a response that's flagged as unfit stays so.
pub fn Verdict.held_to(self, tolerance: Tolerance) -> Verdict {
  Verdict { ..self, tolerance: min(@tolerance, tolerance) }
}

fn Verdict.worst_band(self) -> Band {
  var worst: Band = 0
  for band in 1..band_count {
    if @band_deviations[band].abs() > @band_deviations[worst].abs() { worst = band }
  }

  worst
}

pub fn Verdict.largest_band_deviation(self) -> Decibels {
  claim every deviation in @band_deviations { -result <= deviation <= result }
  claim any deviation in @band_deviations { deviation == result or deviation == -result }

  @band_deviations[@worst_band()].abs()
}

pub fn Verdict.largest_deviation(self) -> Decibels {
  claim is_held_within(self, result), not is_held_within(self, result - 0.01)

  in_bands = @largest_band_deviation()
  if @traffic is some(traffic) { max(in_bands, traffic.abs()) } else { in_bands }
}

// Says whether it's fit, and how far off its worst band and its traffic are.
pub fn Verdict.summary(self) -> Text {
  (off, limit) = (@largest_band_deviation(), "and the tolerance is {@tolerance} dB")
  if not @has_matching_bands() {
    return "UNFIT: {bands.name(@worst_band())} is off by {off} dB, {limit}"
  }

  traffic = @traffic else return "fit: every band is within {off} dB"
  if not @is_fit() {
    return "UNFIT: traffic is off by {traffic.abs()} dB(A), {limit}"
  }

  "fit: every band is within {off} dB, and traffic within {traffic.abs()} dB(A)"
}

// Two energies are at most this many hundredths of a decibel apart. That's false of a NaN.
spec fn is_within(original: F64, reduced: F64, hundredths: Int) -> Bool {
  (100.0 * (10.0 * (reduced / original).log10())).abs() <= F64(hundredths)
}

// What a response and its taps are compared by. A sound that's silent in dB(A) has no level.
pub data Measures { energies: PerBand, level: F64? }

pub fn judge(original: Measures, reduced: Measures, tolerance: Tolerance) -> Verdict {
  claim result.tolerance == tolerance
  claim result.traffic == traffic_deviation(original.level, reduced.level)

  // The bands only match if each is within the tolerance. Nothing is scaled to agree first, so all
  // the designs that are fit are on their originals' scale.
  claim if result.has_matching_bands() {
    are_within(original.energies, reduced.energies, tolerance.units)
  }

  // It's not flagged needlessly. The prover allows `ceil` a hundredth of a decibel too much.
  claim if are_within(original.energies, reduced.energies, tolerance.units - 1) {
    result.is_fit() == (traffic_deviation(original.level, reduced.level).abs() <= tolerance)
  }

  Verdict {
    tolerance,
    band_deviations: deviations_by_band(original.energies, reduced.energies),
    traffic: traffic_deviation(original.level, reduced.level),
  }
}

spec fn are_within(original: PerBand, reduced: PerBand, hundredths: Int) -> Bool {
  every band in 0..band_count { is_within(original[band], reduced[band], hundredths) }
}

pub fn deviations_by_band(original: PerBand, reduced: PerBand) -> [Deviation; band_count] {
  claim every band, off in result { off == band_deviation(original[band], reduced[band]) }

  var deviations: [Deviation; band_count] = [0; band_count]
  for band in 0..band_count {
    deviations[band] = band_deviation(original[band], reduced[band])
  }

  deviations
}

// It's rounded away from zero, so that rounding never brings a band within the tolerance.
fn band_deviation(original: F64, reduced: F64) -> Deviation {
  claim every limit in 0..30_000 {
    if result.units.abs() <= limit { is_within(original, reduced, limit) }
  }

  claim every limit in 0..30_000 {
    if is_within(original, reduced, limit) { result.units.abs() <= limit + 1 }
  }

  hundredths = 100.0 * decibels.of_ratio(reduced / original)
  size = rounded_up(hundredths.abs())
  Decibels.units(if hundredths < 0.0 { -size } else { size })
}

fn rounded_up(size: F64) -> Int {
  claim 0 <= result <= 30_000
  claim every limit in 0..30_000 {
    if result <= limit { size <= F64(limit) }
  }

  claim every limit in 0..30_000 {
    if 0.0 <= size <= F64(limit) { result <= limit + 1 }
  }

  size.ceil().to_int(0, 30_000) else 30_000
}

// How much louder the taps' level is than the whole response's, to the nearest hundredth. If either
// has no level, no tolerance lets it pass.
fn traffic_deviation(whole: F64?, taps: F64?) -> Deviation {
  claim if whole is some(before)
      and taps is some(after)
      and Decibels.from_float(after - before, :half_up) is some(off)
      and -300 <= off <= 300 {
    result == off
  } else {
    result.abs() == 300
  }

  before = whole else return 300
  after = taps else return -300
  Decibels.from_float(after - before, :half_up).map(off => off.clamp(-300, 300)) else 300
}
