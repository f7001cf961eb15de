// Complex amplitudes at the frequencies that Gauss-Legendre quadrature samples in a panel, which
// is a narrow range of them. Frequencies here are in cycles per sample. clicks.stet integrates a
// click's power with these, a panel at a time.

import math { pi }
import ./complex { Complex }

pub const node_count = 32

// The nodes can average a ripple that goes up and down this many times in a panel.
pub const ripples_per_panel = 14

// Its offset from the panel's middle is a share of the panel's width. The weights add up to 1.
data Node { offset: F64, weight: F64 }

const nodes: List<Node> = List.filled_by(node_count, k => legendre_root(k))

// Finds a root of the Legendre polynomial by Newton's method.
fn legendre_root(number: Int) -> Node {
  degree = F64(node_count)
  var x = (pi * (F64(number) + 0.75) / (degree + 0.5)).cos(), slope = 0.0
  for _ in 0..6 {
    var lower = 0.0, value = 1.0
    for n in 1..=node_count {
      (lower, value) = (value, (F64(2 * n - 1) * x * value - F64(n - 1) * lower) / F64(n))
    }

    slope = degree * (x * value - lower) / (x * x - 1.0)
    x -= value / slope
  }

  Node { offset: x / 2.0, weight: 1.0 / ((1.0 - x * x) * slope * slope) }
}

// An amplitude for each node.
pub type Spectrum {
  re: [F64; node_count] = [0.0; node_count],
  im: [F64; node_count] = [0.0; node_count],
}

pub fn silence() -> Spectrum { Spectrum {} }

// `at` is given each node's offset.
pub fn Spectrum.of(at: fn(F64) -> Complex) -> Spectrum {
  var spectrum = Spectrum {}
  for k in 0..node_count {
    Complex { re, im } = at(nodes[k].offset)
    (spectrum.re[k], spectrum.im[k]) = (re, im)
  }

  spectrum
}

inline fn Spectrum.at(self, k: Int) -> Complex { Complex { re: @re[k], im: @im[k] } }

inline fn Spectrum.add_at(edit self, k: Int, more: Complex) {
  @re[k] += more.re
  @im[k] += more.im
}

pub inline fn Spectrum.add_scaled(edit self, more: Spectrum, scale: Complex) {
  for k in 0..node_count { @add_at(k, more.at(k).times(scale)) }
}

pub inline fn Spectrum.add_product(edit self, a: Spectrum, b: Spectrum) {
  for k in 0..node_count { @add_at(k, a.at(k).times(b.at(k))) }
}

// Returns the panel's mean power.
pub inline fn Spectrum.power(self) -> F64 { @cross_power(self) }

// Two sounds together have both their powers, and twice this.
pub inline fn Spectrum.cross_power(self, other: Spectrum) -> F64 {
  var sum = 0.0
  for k in 0..node_count {
    sum += nodes[k].weight * (@re[k] * other.re[k] + @im[k] * other.im[k])
  }

  sum
}

test "a panel averages any ripple up to its limit" {
  for tenths in 1..=10 * ripples_per_panel {
    ripples = F64(tenths) / 10.0
    wave = Spectrum.of(offset => Complex { re: (pi * ripples * offset).cos(), im: 0.0 })
    expect (wave.power() - (1.0 + (pi * ripples).sin() / (pi * ripples)) / 2.0).abs() < 1e-6
  }
}
