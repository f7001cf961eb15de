// Finds the peak of some numbers, a vector at a time.

pub const vector_size = 16

pub type Vector = [F32; vector_size]

// No number is greater in size than the peak, and one is as great unless the peak is 0.
pub spec fn is_peak_of(numbers: [F32], peak: F32) -> Bool {
  is_a_size_in(numbers, peak) and every number in numbers { not (number.abs() > peak) }
}

spec fn is_a_size_in(numbers: [F32], size: F32) -> Bool {
  size >= 0.0 and (identical(size, 0.0) or any number in numbers { identical(number.abs(), size) })
}

// The greatest size of any number that isn't NaN.
pub simd fn peak_of(numbers: [F32]) -> F32 {
  claim is_peak_of(numbers, result)

  var tops: Vector = [0.0; vector_size]
  for v in 0..numbers.size / vector_size {
    for k in 0..vector_size {
      invariant every top in tops { is_a_size_in(numbers, top) }
      invariant every i in 0..v * vector_size + k { not (numbers[i].abs() > tops[i % vector_size]) }

      tops[k] = higher(numbers[v * vector_size + k].abs(), tops[k])
    }
  }

  var top = highest_lane(tops)
  for at in numbers.size / vector_size * vector_size..numbers.size {
    invariant is_a_size_in(numbers, top)
    invariant every i in 0..at { not (numbers[i].abs() > top) }

    top = higher(numbers[at].abs(), top)
  }

  top
}

// This is one instruction, and passes over a NaN in `a`.
pub inline fn higher(a: F32, b: F32) -> F32 {
  if a > b { a } else { b }
}

pub inline fn highest_lane(tops: Vector) -> F32 {
  claim any top in tops { identical(top, result) }
  claim if every top in tops { top >= 0.0 } {
    every top in tops { top <= result }
  }

  paired<1>(paired<2>(paired<4>(paired<8>(tops))))[0]
}

inline fn paired<distance>(tops: Vector) -> Vector {
  claim every k in 0..vector_size { identical(result[k], higher(tops[k ^ distance], tops[k])) }

  var others: Vector = [0.0; vector_size]
  for k in 0..vector_size { others[k] = tops[k ^ distance] }
  for k in 0..vector_size { others[k] = higher(others[k], tops[k]) }
  others
}
