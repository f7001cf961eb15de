// Whether a reduced response is fit for comparison.

must not panic

import ./bands { Band, PerBand, band_count }

pub type Decibels = Decimal(2)

pub type Tolerance = Decibels where 0.01 <= it <= 20, "has to be from 0.01 to 20 dB"

// How much louder the taps are than the original. The ends of the range stand for anything beyond.
pub type Deviation = Decibels where -300 <= it <= 300

pub data Verdict { tolerance: Tolerance, deviations: [Deviation; band_count] }

pub fn Verdict.is_fit(self) -> Bool {
  claim result == every band in 0..band_count { -@tolerance <= @deviations[band] <= @tolerance }

  @deviations.all(deviation => deviation.abs() <= @tolerance)
}

fn Verdict.worst_band(self) -> Band {
  var worst: Band = 0
  for band in 1..band_count {
    if @deviations[band].abs() > @deviations[worst].abs() { worst = band }
  }

  worst
}

pub fn Verdict.largest_deviation(self) -> Decibels { @deviations[@worst_band()].abs() }

// Says whether it's fit, and how far off its worst band is.
pub fn Verdict.summary(self) -> Text {
  off = @largest_deviation()
  if @is_fit() { return "fit: every band is within {off} dB" }
  "UNFIT: {bands.name(@worst_band())} is off by {off} dB, and the tolerance is {@tolerance} dB"
}

pub fn judge(original: PerBand, reduced: PerBand, tolerance: Tolerance) -> Verdict {
  var deviations: [Deviation; band_count] = [0; band_count]
  for band in 0..band_count { deviations[band] = deviation(original[band], reduced[band]) }
  Verdict { tolerance, deviations }
}

// It's rounded away from zero, so that rounding never brings a band within the tolerance.
fn deviation(original: F64, reduced: F64) -> Deviation {
  hundredths = 100.0 * bands.decibels(reduced / original)
  size = hundredths.abs().ceil().to_int(0, 30_000) else 30_000
  Decibels.units(if hundredths < 0.0 { -size } else { size })
}
