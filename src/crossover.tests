import ./bands { Ceiling }
import ./biquads { Pass, butterworth }
import ./wav { Rate }

test "a section takes any Butterworth biquad, and holds it exactly" (hertz: Ceiling, rate: Rate) {
  for biquad in butterworth(each(Pass.all), each(160, hertz), rate, each(2, 3)) {
    var section = copy mute
    section.set(5, biquad)
    b0 = section.b0[5]
    expect Biquad { b0, b1: section.slope[5] * b0, b2: b0, a1: section.a1[5], a2: section.a2[5] }
      == biquad
    expect section.slope[5].abs() == 2.0
  }
}
