// The frequency bands, and how a sound's energy in each is measured.

import ./biquads { Bank, Biquad, Row, butterworth, lane_count, silent_row }
import ./crossover { Memory, Section, lead }
import ./meter_proof { Model }
import ./padding { padded }
import ./plain_meter { Signal }
import ./wav { Rate }

pub const band_count = 5

// The edges between the bands, in hertz. They're about an octave and a half apart.
const edges = [160, 450, 1250, 3550]

pub type Band = Int where 0 <= it < band_count

// A number for each band, lowest first.
pub type PerBand = [F64; band_count]

pub const no_energy: PerBand = [0.0; band_count]

pub fn name(band: Band) -> Text {
  if band == 0 { return "below {edges[0]} Hz" }
  if band == band_count - 1 { return "above {edges[band - 1]} Hz" }
  "{edges[band - 1]}-{edges[band]} Hz"
}

// A frequency in hertz. Under a lower one, a filter would ring for longer than `ring_size`.
pub type Ceiling = Int where 280 <= it <= 3550

// Returns a filter for each band, whose sides fall by 12 dB an octave for each section. A ceiling
// pulls down each upper edge that's above it, though never below the band's lower edge.
pub fn filters(rate: Rate, sections: Size, ceiling: Ceiling? = none) -> List<List<Biquad>> {
  claim result.size == band_count, every chain in result { biquads.all_butterworth(chain) }
  claim every band, chain in result {
    chain.size == if crossover.is_middle(band) { 2 * sections } else { sections }
  }

  List.filled_by(band_count, band => {
    low = if band > 0 { edges[band - 1] } else { 0 }
    var chain = List<Biquad>()
    if band > 0 { chain.append(butterworth(:high, low, rate, sections)) }
    if band < edges.size {
      high = if ceiling is some(hertz) { hertz.clamp(low, edges[band]) } else { edges[band] }
      chain.append(butterworth(:low, high, rate, sections))
    }

    chain
  })
}

pub const meter_sections = 2

// The filters that define a band's energy. Each band is in the lane of its number.
pub fn meter(rate: Rate) -> Bank { Bank.new(filters(rate, meter_sections)) }

// The samples in 60 ms, by when a click has faded by 80 dB in every filter of this program.
pub fn ring_size(rate: Rate) -> Int { rate * 60 / 1000 }

// The samples in a frame, which is about a millisecond.
pub fn frame_size(rate: Rate) -> Int { rate / 1000 }

// Returns the energy in each frame of the sound, and of the meter's ringing after it. `less` is
// first taken from the sound.
pub fn frame_energies(samples: [F32], rate: Rate, less: [F32] = []) -> List<PerBand> {
  (_, frames) = metered(samples, rate, 0, less)
  frames
}

// What the meter remembers. It adds up the whole sound in frames of their own, which start `offset`
// samples into the others, so that the sum rounds the same way whatever silence was skipped.
type Meter {
  offset: Size,
  phase: Size = 0,
  memory: Memory<meter_sections> = Memory<meter_sections> {},
  latest: Row = silent_row,
  whole: Row = silent_row,
  time: ProofOnly<Int> = proof_only(-lead),  // Of the next sample that it takes.
  model: ProofOnly<Model>,
}

spec fn Meter.is_in_step(self) -> Bool {
  @model.has_filters(@memory, @time, false)
    and @model.has_sums(@whole, @latest, @time)
    and @phase == (@time + lead) % lead
    and @offset == @model.signal.offset
    and @model.signal.place(@time) == 0
}

// These are the next `count` frames of the signal, with its next `lead` samples after them.
spec fn Meter.is_due(self, samples: [F32], size: Int, count: Int) -> Bool {
  signal = @model.signal
  @time <= 1 << 60
    and signal.frame_size >= lead
    and (if @time < 0 { size == lead and count == 1 } else { size == signal.frame_size })
    and (count == 0 or signal.has_part(samples, @time, count * size + lead))
}

// Returns the energy in all and in each frame, of a sound that follows `silent` samples of silence.
fn metered(samples: [F32], rate: Rate, silent: Size, less: [F32] = []) -> (PerBand, List<PerBand>) {
  // Though the sound comes in parts, each energy is the plain meter's, bit for bit.
  spec signal = plain_meter.signal_of(samples, less, rate, silent)
  claim every band, chain in filters(rate, meter_sections) {
    identical(result.0[band], plain_meter.energy(chain, signal))
  }

  claim result.1.size * signal.frame_size == signal.end
  claim every number, frame in result.1 {
    model = Model { chains: filters(rate, meter_sections), signal }
    model.has_frame(frame, number * signal.frame_size, signal.frame_size)
  }

  size = frame_size(rate)
  chains = filters(rate, meter_sections)
  sections = crossover.fold<meter_sections>(chains)
  var frames =
    List.filled((max(samples.size, less.size) + ring_size(rate)).ceil_div(size), no_energy)
  offset = (-silent).floor_mod(size)
  var state = Meter { offset, model: proof_only(Model { chains, signal }) }

  // Only the frames at each end need a copy of their samples.
  changed = less.size.ceil_div(size)
  var beginning = padded(samples, -lead, changed * size + 2 * lead)
  for i, sample in less {
    invariant Signal { ..signal, less: less[..i] }.has_part(
      beginning,
      -lead,
      changed * size + 2 * lead,
    )

    beginning[lead + i] -= sample
  }

  // The middle bands get their head start in a short frame before the sound.
  var before = [no_energy]
  measure(sections, edit state, beginning, lead, edit before)
  measure(sections, edit state, beginning[lead..], size, edit frames[..changed])

  inside = max((samples.size - lead) / size, changed)
  middle = samples[min(changed * size, samples.size)..]
  measure(sections, edit state, middle, size, edit frames[changed..inside])
  ending = padded(samples, inside * size, (frames.size - inside) * size + lead)
  measure(sections, edit state, ending, size, edit frames[inside..])
  prove state.time == signal.end
  (total([by_band(state.whole), by_band(state.latest)]), frames)
}

inline fn by_band(row: Row) -> PerBand {
  claim every band in 0..band_count { identical(result[band], row[crossover.lane_of(band)]) }

  var numbers = no_energy
  for band in 0..band_count { numbers[band] = row[crossover.lane_of(band)] }
  numbers
}

// Fills in frames of `size` samples. It reads `lead` samples more.
simd fn measure(
  sections: [Section; meter_sections],
  edit state: Meter,
  samples: [F32],
  size: Size,
  edit frames: [PerBand],
) {
  require frames.size == 0 or frames.size * size + lead <= samples.size
  proved require state.is_in_step(), state.model.is_folded(sections)
  proved require state.is_due(samples, size, frames.size)

  claim state.time == old state.time + frames.size * size
  claim state.is_in_step(), identical(state.model, old state.model)
  claim every number, frame in frames {
    state.model.has_frame(frame, old state.time + number * size, size)
  }

  var memory = copy state.memory, latest = copy state.latest, phase = state.phase % lead
  var pairs = List.filled(size, [0.0; 2])
  spec model = state.model
  spec var time = state.time
  for number, edit frame in frames {
    invariant time == state.time + number * size, model.signal.place(time) == 0
    invariant model.has_filters(memory, time, false), model.has_sums(state.whole, latest, time)
    invariant phase == (time + lead) % lead

    source = samples[number * size..][..size + lead]
    for i in 0..size { pairs[i] = [F64(source[i]), F64(source[i + lead])] }
    var energy = silent_row
    spec start = time

    // This is one whole frame of the signal.
    prove every i in 0..size { model.signal.place(start + i) == i }
    prove every i in 0..size {
      identical(pairs[i], [F64(model.signal.at(start + i)), F64(model.signal.at(start + i + lead))])
    }

    for i in 0..size {
      invariant time == start + i, phase == (time + lead) % lead
      invariant model.has_filters(memory, time, i == size)
      invariant model.has_sums(state.whole, latest, time),
        model.has_frame(by_band(energy), start, i)

      if i == state.offset {
        for k in 0..lane_count { state.whole[k] += latest[k] }
        latest = silent_row
      }

      [now, soon] = pairs[i]
      y = take_sample(sections, edit memory, phase, now, soon, state.model, proof_only(time))
      spec time += 1
      phase = (phase + 1) % lead
      for k in 0..lane_count {
        energy[k] += y[k] * y[k]
        latest[k] += y[k] * y[k]
      }
    }

    frame = by_band(energy)
    memory.flush()
  }

  state.memory = memory
  state.latest = latest
  state.phase = phase
  state.time = proof_only(state.time + frames.size * size)
}

inline fn take_sample(
  sections: [Section; meter_sections],
  edit memory: Memory<meter_sections>,
  phase: Size,
  now: F64,
  soon: F64,
  model: ProofOnly<Model>,
  time: ProofOnly<Int>,
) -> Row {
  proved require model.is_folded(sections), model.has_filters(memory, time, false)
  proved require phase == (time + lead) % lead
  proved require identical(now, F64(model.signal.at(time)))
  proved require identical(soon, F64(model.signal.at(time + lead)))

  claim model.has_filters(memory, time + 1, model.signal.place(time + 1) == 0)
  claim model.gives(result, time)

  y = memory.step(sections, phase, [0.0, 0.0, 0.0, now, soon, soon, soon, now])
  prove every band, chain in model.chains {
    meter_proof.is_in_step(
      memory,
      band,
      chain,
      model.signal,
      time + 1,
      model.signal.place(time + 1) == 0,
    )
      and identical(
        y[crossover.lane_of(band)],
        plain_meter.output(chain, chain.size, model.signal, time),
      )
  } by {
    meter_proof.steps_along(
      old memory,
      memory,
      band,
      chain,
      model.signal,
      time,
      y[crossover.lane_of(band)],
    )
  }

  y
}

pub fn total(frames: [PerBand]) -> PerBand {
  claim every band in 0..band_count { identical(result[band], plain_meter.total(frames, band)) }

  var sum = no_energy
  for frame in frames {
    for band in 0..band_count { sum[band] += frame[band] }
  }

  sum
}

// Returns the sum of the squared samples in each band. A full-scale click has 1 in all.
pub fn energies(samples: [F32], rate: Rate) -> PerBand {
  claim every band, chain in filters(rate, meter_sections) {
    identical(result[band], plain_meter.energy(chain, plain_meter.whole_sound(samples, rate)))
  }

  silent = leading_silence(samples)
  metered(samples[silent..], rate, silent).0
}

// Returns `energies`, and the `frame_energies` of the samples from `start` on. It takes just one
// pass if that's where the sound starts.
pub fn energies_and_frames(samples: [F32], rate: Rate, start: Size) -> (PerBand, List<PerBand>) {
  require start <= samples.size

  claim identical(result.0, energies(samples, rate))

  if start == leading_silence(samples) { return metered(samples[start..], rate, start) }
  (energies(samples, rate), frame_energies(samples[start..], rate))
}

fn leading_silence(samples: [F32]) -> Size {
  samples.find_where(sample => sample != 0.0) else samples.size
}
