// Decibels, as they're saved and printed, and as they're worked out.

pub type Decibels = Decimal(2)

// The ratio is of two energies, or of two powers.
pub fn of_ratio(ratio: F64) -> F64 { 10.0 * ratio.log10() }
