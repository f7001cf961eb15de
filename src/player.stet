// Filters a sound through taps. A tap costs one addition for each sample, and a group of them one
// multiplication. The sums are then colored by their voices.

import ./bands
import ./biquads { Bank, lane_count, silent_row }
import ./taps { Tap, Taps }
import ./voices { Voice }

// The samples that are worked out together, and those of them that are summed in registers.
const block_size = 2048
const strip_size = 64

// Taps that share a gain, in order of delay. An arrival is a run of one.
type Run { voice: Voice, gain: F32, taps: List<Tap> }

pub type Player {
  pub readonly first_at: Size,
  pub readonly position: Size = 0,  // The samples that it has given so far.
  runs: List<Run>,
  bank: Bank,
}

pub fn Player.new(taps: Taps) -> Player {
  claim result.first_at == taps.first_at and result.position == 0

  var runs = taps.arrivals.map(arrival => {
    tap = Tap { delay: arrival.delay, is_negative: false }
    Run { voice: arrival.voice, gain: arrival.gain.value(), taps: [tap] }
  })

  for group in taps.tail {
    runs.push(Run { voice: voices.of_band(group.band), gain: group.gain.value(), taps: group.taps })
  }

  Player { first_at: taps.first_at, runs, bank: voices.bank(taps.rate, taps.ceiling) }
}

// Returns the size of a filtered sound, up to where its last echo has faded.
pub fn output_size(taps: Taps, sound_size: Size) -> Size {
  var last_delay = taps.arrivals[taps.arrivals.size - 1].delay
  for group in taps.tail {
    if group.taps.last() is some(tap) { last_delay = max(last_delay, tap.delay) }
  }

  taps.first_at + last_delay + sound_size + bands.ring_size(taps.rate)
}

// Fills `out` with the next samples of the filtered sound. Each call has to pass the same sound.
pub fn Player.fill(edit self, sound: [F32], edit out: [F32]) {
  claim @position == old @position + out.size and @first_at == old @first_at

  // Nothing sounds before the first arrival.
  claim every i in 0..out.size {
    if old @position + i < @first_at { out[i] == 0.0 }
  }

  silent = (@first_at - @position).clamp(0, out.size)
  mix(@runs, edit @bank, sound, @position + silent - @first_at, edit out[silent..])
  out[..silent].fill(0.0)
  @position += out.size
}

// Returns what the taps make of a click, which is the response that they stand for.
pub fn click_response(taps: Taps) -> List<F32> {
  claim result.size > taps.first_at
  claim every i in 0..taps.first_at { result[i] == 0.0 }

  var response = List.filled(output_size(taps, 1), F32(0)), player = Player.new(taps)
  player.fill([1.0], edit response)
  response
}

// `time` is when `out` starts, in samples after the first arrival.
fn mix(runs: [Run], edit bank: Bank, sound: [F32], time: Int, edit out: [F32]) {
  var sums = List.filled(lane_count, [F32(0); block_size])
  for start in 0..out.size by block_size {
    for edit sum in sums { sum.fill(0.0) }
    for run in runs { add_run(run, sound, time + start, edit sums[run.voice]) }
    color(sums, edit bank, edit out[start..min(start + block_size, out.size)])
  }
}

fn add_run(run: Run, sound: [F32], time: Int, edit sum: [F32; block_size]) {
  [first, ..] = run.taps else return
  newest = time - first.delay + block_size
  oldest = time - run.taps[run.taps.size - 1].delay
  if newest <= 0 or oldest >= sound.size { return }
  if oldest >= 0 and newest <= sound.size {
    add_run_inside(run, sound, time, edit sum)
  } else {
    add_run_at_edge(run, sound, time, edit sum)
  }
}

// Nearly all the time goes here, where every tap's block lies inside the sound.
simd fn add_run_inside(run: Run, sound: [F32], time: Int, edit sum: [F32; block_size]) {
  for start in 0..block_size by strip_size {
    var strip = [F32(0); strip_size]
    for tap in run.taps {
      from = time + start - tap.delay
      source = sound[from..from + strip_size]
      if tap.is_negative {
        for k in 0..strip_size { strip[k] -= source[k] }
      } else {
        for k in 0..strip_size { strip[k] += source[k] }
      }
    }

    for k in 0..strip_size { sum[start + k] += run.gain * strip[k] }
  }
}

// This adds in the same order, and takes the sound to be silent beyond its ends.
simd fn add_run_at_edge(run: Run, sound: [F32], time: Int, edit sum: [F32; block_size]) {
  var block = [F32(0); block_size]
  for tap in run.taps {
    from = time - tap.delay
    source = sound[from.clamp(0, sound.size)..(from + block_size).clamp(0, sound.size)]
    skipped = (-from).clamp(0, block_size)
    edit target = block[skipped..skipped + source.size]
    if tap.is_negative {
      for k in 0..source.size { target[k] -= source[k] }
    } else {
      for k in 0..source.size { target[k] += source[k] }
    }
  }

  for k in 0..block_size { sum[k] += run.gain * block[k] }
}

// Passes each voice's sum through its filter, and adds the voices together.
simd fn color(sums: [[F32; block_size]], edit bank: Bank, edit out: [F32]) {
  require sums.size == lane_count, out.size <= block_size

  var rows = [silent_row; strip_size]
  for start in 0..out.size by strip_size {
    count = min(strip_size, out.size - start)
    for i in 0..count {
      for lane in 0..lane_count { rows[i][lane] = F64(sums[lane][start + i]) }
    }

    bank.run(edit rows[..count])
    for i in 0..count {
      var total = 0.0
      for lane in 0..lane_count { total += rows[i][lane] }
      out[start + i] = F32(total)
    }
  }
}
