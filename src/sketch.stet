// A rough copy of a pursuit's overlaps, which says where the strongest can be without working them
// all out. It's in 32-bit floats, and leaves out the faint ends of each tap's overlaps, but it adds
// up a bound on what that loses. So it only ever saves time, and can't change which tap is chosen.
//
// Its numbers are heights: overlaps that are scaled so that their squares are the energies that
// taps would explain.

import ./bands { PerBand, band_count }
import ./biquads { Row, lane_count, silent_row }
import ./overlaps { Overlaps, bound_step, weigh }
import ./peaks { Vector, higher, highest_lane, peak_of, vector_size }
import ./taps { Delay }
import ./voices { Voice }

// Heights are changed a whole block at a time.
const block_size = 128

type Block = [F32; block_size]

// A tap's effect is followed until it's this faint. A new tap needs a height of 3e-3.
const faintest = 1e-7

// Twice the most that rounding to a 32-bit float changes a number, as a share of it.
const rounding = 1.2e-7

pub type Sketch {
  weights: PerBand,
  scales: Row,

  // Each voice has `count` heights in `width` blocks. They start at a delay of 1, since the first
  // arrival has its sample to itself. The padding is NaN, which is never a peak.
  count: Size,
  width: Size,
  blocks: List<Block>,
  peaks: List<F32>,

  effects: List<Effect>,  // By a tap's voice, and then the voice whose heights it changes.
  top: F64,
  error: F64,
}

// What a tap with a height of 1 takes from one voice's heights. It's worked out as it's needed.
type Effect {
  bounds: List<F32>,         // The most that it takes, at each multiple of `bound_step` or beyond.
  reach: Size = 0,           // The samples on each side that are known, counting the tap's own.
  centered: List<F32> = [],  // Both sides, between two blocks of zeros.
}

// `exact` has each voice's overlaps, by delay.
pub fn Sketch.new(
  exact: [List<F64>],
  inverse_norms: Row,
  weights: PerBand,
  table: Overlaps,
) -> Sketch {
  count = exact[0].size - 1
  width = count.ceil_div(block_size)
  var scales = silent_row, blocks = List.filled(lane_count * width, [F32(0); block_size])
  for voice, edit scale in scales {
    scale = inverse_norms[voice].sqrt()
    draw(exact[voice][1..], scale, edit blocks[voice * width..(voice + 1) * width])
  }

  effects = List.filled_by(lane_count * lane_count, pair => {
    (a, b) = (pair / lane_count, pair % lane_count)
    scale = scales[a] * scales[b] * (1.0 + rounding)
    Effect { bounds: table.bounds(a, b).map(bound => F32(scale * weigh(bound, weights))) }
  })

  peaks = peaks_of(blocks)
  top = F64(peak_of(peaks))
  Sketch { weights, scales, count, width, blocks, peaks, effects, top, error: rounding * top }
}

simd fn draw(overlaps: [F64], scale: F64, edit blocks: [Block]) {
  for i, edit block in blocks {
    source = overlaps[i * block_size..].first_items(block_size)
    for k, overlap in source { block[k] = F32(scale * overlap) }
    block[source.size..].fill(F32.nan())
  }
}

// No new tap would explain more than this.
pub fn Sketch.most_explained(self) -> F64 { (@top + @error) * (@top + @error) }

// Visits each tap that might explain the most, by voice and then by delay.
pub fn Sketch.each_contender(self, visit: fn(Delay, Voice)) {
  // If a height has ever overflowed, nothing is below this.
  floor = F32(@top - 2.0 * @error - rounding * @top)
  each_not_below(@peaks, floor, at => {
    start = at % @width * block_size
    each_not_below(@blocks[at].first_items(@count - start), floor, k => {
      visit(1 + start + k, at / @width)
    })
  })
}

inline fn each_not_below(heights: [F32], floor: F32, visit: fn(Size)) {
  var at = skip_below(heights, floor)
  while at < heights.size {
    visit(at)
    at += 1 + skip_below(heights[at + 1..], floor)
  }
}

simd fn skip_below(heights: [F32], floor: F32) -> Size {
  claim result <= heights.size, every i in 0..result { heights[i].abs() < floor }
  claim result == heights.size or not (heights[result].abs() < floor)

  for i, height in heights {
    if not (height.abs() < floor) { return i }
  }

  heights.size
}

pub fn Sketch.subtract(edit self, delay: Delay, voice: Voice, gain: F64, table: Overlaps) {
  height = gain / @scales[voice]
  var lost = 0.0
  for other in 0..lane_count {
    pair = voice * lane_count + other
    steps = count_above(@effects[pair].bounds, F32(faintest / height.abs()))
    reach = steps * bound_step
    if reach > @effects[pair].reach { @lengthen(voice, other, reach, table) }

    effect = @effects[pair]
    left_out = F64(effect.bounds.get(steps) else 0.0)
    lost = lost.max_ignoring_nan(left_out + 4.0 * rounding * F64(effect.bounds[0]))
    if reach == 0 { continue }

    first = max(delay - reach, 0) / block_size
    end = min((delay - 1 + reach).ceil_div(block_size), @width)
    row = other * @width
    subtract_blocks(
      edit @blocks[row + first..row + end],
      edit @peaks[row + first..row + end],
      effect.centered[block_size + effect.reach - delay + first * block_size..],
      F32(height),
    )
  }

  before = @top
  @top = F64(peak_of(@peaks))
  @error += lost * height.abs() + rounding * before.max_ignoring_nan(@top)
}

simd fn count_above(bounds: [F32], limit: F32) -> Size { bounds.count(bound => bound > limit) }

fn Sketch.lengthen(edit self, voice: Voice, other: Voice, reach: Size, table: Overlaps) {
  edit effect = @effects[voice * lane_count + other]
  (had, scale) = (effect.reach, @scales[voice] * @scales[other])
  var centered = List.filled(2 * (block_size + reach), F32(0))
  centered[reach - had..][..effect.centered.size].copy_from(effect.centered)

  edit earlier = centered[block_size..block_size + reach - had]
  weigh_all(table.by_lag(other, voice)[had..reach], @weights, scale, edit earlier)
  earlier.reverse()

  center = block_size + reach - 1
  edit later = centered[center + had..center + reach]
  weigh_all(table.by_lag(voice, other)[had..reach], @weights, scale, edit later)
  effect.centered = centered
  effect.reach = reach
}

simd fn weigh_all(products: [PerBand], weights: PerBand, scale: F64, edit out: [F32]) {
  require out.size == products.size, out.size % lane_count == 0

  for start in 0..out.size by lane_count {
    source = products[start..start + lane_count]
    var sums = silent_row
    for band in 0..band_count {
      for k in 0..lane_count { sums[k] += source[k][band] * weights[band] }
    }

    edit target = out[start..start + lane_count]
    for k in 0..lane_count { target[k] = F32(scale * sums[k]) }
  }
}

simd fn subtract_blocks(edit blocks: [Block], edit peaks: [F32], effect: [F32], height: F32) {
  require peaks.size == blocks.size, effect.size >= blocks.size * block_size

  for i, edit block in blocks {
    var tops: Vector = [0.0; vector_size]
    for v in 0..block_size / vector_size {
      at = v * vector_size
      var left: Vector = [0.0; vector_size]
      for k in 0..vector_size {
        left[k] = block[at + k] - height * effect[i * block_size + at + k]
      }

      for k in 0..vector_size { block[at + k] = left[k] }
      for k in 0..vector_size { tops[k] = higher(left[k].abs(), tops[k]) }
    }

    peaks[i] = highest_lane(tops)
  }
}

fn peaks_of(blocks: [Block]) -> List<F32> { blocks.map(block => peak_of(block)) }
