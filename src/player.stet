// Filters a sound through taps. A tap costs one addition for each sample, and a group of them one
// multiplication. The sums are then colored by their voices.

part plain_player

import ./bands
import ./biquads { lane_count }
import ./mixer { Memory, Mixer, tile_size }
import ./padding { padded }
import ./plain_voice as plain { Stage }
import ./sums { Block, Run, Single, add_run, block_size, strip_size, sum_arrivals }
import ./taps { Arrival, Taps }
import ./voices { Voice }

// A part of a sound, and the position of its first sample. It has all that `Player.needs`, unless
// it runs past an end of the sound, where `strip_size` samples of silence are enough.
pub data Excerpt { start: Int, samples: [F32] }

pub type Player {
  pub readonly first_at: Size,
  pub readonly position: Size,  // Of the next sample that it will give.
  engine: Engine,
}

type Engine {
  arrivals: List<List<Single>>,  // By voice.
  runs: List<Run>,
  last_delay: Size,
  mixer: Mixer,
  memory: Memory,
  sums: List<Block>,  // By voice.
  taps: ProofOnly<Taps>,
}
  claim identical(@mixer.chains, voices.chains(@taps.rate, @taps.ceiling))
  claim @last_delay == last_delay(@taps)
  claim @arrivals.size == lane_count, @sums.size == lane_count, @runs.size == @taps.tail.size
  claim every voice, own in @arrivals { identical(own, singles(@taps.arrivals, @mixer, voice)) }
  claim every i, run in @runs {
    group = @taps.tail[i]
    run.voice == voices.of_band(group.band)
      and run.lead == @mixer.lead(run.voice)
      and identical(run.gain, group.gain.value())
      and run.taps == group.taps
  }

// To start partway, it needs the `memory()` that a player had there.
pub fn Player.new(taps: Taps, position: Size = 0, memory: Memory = mixer.at_rest) -> Player {
  claim result.plays(taps), result.position == position, identical(result.engine.memory, memory)

  Player { first_at: taps.first_at, position, engine: Engine.new(taps, memory) }
}

fn Engine.new(taps: Taps, memory: Memory) -> Engine {
  claim result.taps == taps, identical(result.memory, memory)

  colors = Mixer.new(taps.rate, taps.ceiling)
  var arrivals = List.filled(lane_count, List<Single>())
  for done, arrival in taps.arrivals {
    invariant arrivals.size == lane_count
    invariant every voice, own in arrivals {
      identical(own, singles(taps.arrivals[..done], colors, voice))
    }

    delay = arrival.delay - colors.lead(arrival.voice)
    arrivals[arrival.voice].push(Single { delay, gain: arrival.gain.value() })
  }

  runs = taps.tail.map(group => {
    voice = voices.of_band(group.band)
    Run { voice, lead: colors.lead(voice), gain: group.gain.value(), taps: group.taps }
  })

  blocks = List.filled(lane_count, [F32(0); block_size])
  Engine {
    arrivals,
    runs,
    last_delay: last_delay(taps),
    mixer: colors,
    memory,
    sums: blocks,
    taps: proof_only(taps),
  }
}

pub spec fn Player.plays(self, taps: Taps) -> Bool {
  @engine.taps == taps and @first_at == taps.first_at
}

pub fn Player.memory(self) -> Memory { @engine.memory }

fn last_delay(taps: Taps) -> Size {
  claim every arrival in taps.arrivals { arrival.delay <= result }
  claim every group in taps.tail {
    every tap in group.taps { tap.delay <= result }
  }

  var last = taps.arrivals[taps.arrivals.size - 1].delay
  for group in taps.tail {
    if group.taps.last() is some(tap) { last = max(last, tap.delay) }
  }

  last
}

// Returns the size of a filtered sound, up to where its last echo has faded.
pub fn output_size(taps: Taps, sound_size: Size) -> Size {
  taps.first_at + last_delay(taps) + sound_size + bands.ring_size(taps.rate)
}

// Returns the start and the end of the part of the sound that the next `count` samples come from.
pub fn Player.needs(self, count: Size) -> (Int, Int) {
  // The sums pass over a strip that isn't wholly there, so this has every strip of every tap.
  claim every delay in -tile_size..=@engine.last_delay {
    every i in 0..count {
      from = @position - @first_at + i / strip_size * strip_size - delay
      result.0 <= from and from + strip_size <= result.1
    }
  }

  // So it does for the tile that's played before the start.
  claim result.0 <= @position - @first_at - tile_size - @engine.last_delay

  time = @position - @first_at
  (time - @engine.last_delay - tile_size, time + count + strip_size + tile_size)
}

// Fills `out` with the next samples of the filtered sound.
pub fn Player.fill(edit self, sound: Excerpt, edit out: [F32]) {
  require out.size % tile_size == 0

  claim @position == old @position + out.size and @first_at == old @first_at

  // Nothing sounds before the first arrival.
  claim every i in 0..out.size {
    if old @position + i < @first_at { out[i] == 0.0 }
  }

  // From then on, it gives a plain player's samples, bit for bit, and can carry on as that would.
  spec filters = old @filters(sound)
  spec inputs = old @inputs(sound, out.size)
  claim every i, sample in out {
    if old @position + i >= @first_at {
      identical(sample, F32(plain.mixed(filters, inputs, lane_count - 1, i)))
    }
  }

  claim out.size == 0 or identical(@filters(sound), plain.all_reached(filters, inputs, out.size))
  claim @engine.taps == old @engine.taps

  // The voices that have a lead get their first input before the start.
  if @position == 0 and out.size > 0 {
    var before = [F32(0); tile_size]
    @engine.play(sound, -@first_at - tile_size, edit before)
  }

  @engine.play(sound, @position - @first_at, edit out)
  out[..(@first_at - @position).clamp(0, out.size)].fill(0.0)
  @position += out.size
}

// `time` is when `out` starts, in samples after the first arrival.
fn Engine.play(edit self, sound: Excerpt, time: Int, edit out: [F32]) {
  spec filters = old @mixer.filters(@memory)
  spec inputs = old @inputs(sound, time, out.size)
  claim @taps == old @taps, identical(@mixer, old @mixer)
  claim every i, sample in out {
    identical(sample, F32(plain.mixed(filters, inputs, lane_count - 1, i)))
  }

  claim identical(@mixer.filters(@memory), plain.all_reached(filters, inputs, out.size))

  for number in 0..out.size.ceil_div(block_size) {
    invariant @taps == old @taps, identical(@mixer, old @mixer)
    invariant every i in 0..min(number * block_size, out.size) {
      identical(out[i], F32(plain.mixed(filters, inputs, lane_count - 1, i)))
    }

    invariant identical(
      @mixer.filters(@memory),
      plain.all_reached(filters, inputs, min(number * block_size, out.size)),
    )

    start = number * block_size
    end = min(start + block_size, out.size)
    @sum_block(sound.samples, time + start - sound.start)
    prove every voice, sum in @sums {
      every k in 0..end - start { identical(sum[k], inputs[voice][start + k]) }
    }

    proof plain.blocks_follow(filters, inputs, start, mixer.rows_of(@sums), end - start)
    @mixer.mix(edit @memory, @sums, edit out[start..end])
  }
}

fn Engine.sum_block(edit self, sound: [F32], at: Int) {
  claim identical(self, Engine { ..old self, sums: @sums })
  claim every voice, sum in @sums {
    every i in 0..block_size {
      identical(sum[i], plain_sum(@taps, @mixer, voice, @runs.size, sound, at, i))
    }
  }

  for voice, edit sum in @sums { sum_arrivals(@arrivals[voice], sound, at, edit sum) }
  for run in @runs { add_run(run, sound, at + run.lead, edit @sums[run.voice]) }
}

// Returns what a player makes of a click, which is the response that the taps stand for.
pub fn click_response(taps: Taps) -> List<F32> {
  claim result.size == output_size(taps, 1), result.size > taps.first_at
  claim every i in 0..taps.first_at { result[i] == 0.0 }

  // It's what a player of these very taps gives, from the start, for one full-scale sample.
  claim any Player.fill(playing, sound, out) returned _ {
    playing.plays(taps)
      and playing.position == out.size
      and is_a_click(sound)
      and identical(result[..], out.first_items(result.size))
  }

  play_click(taps, output_size(taps, 1))
}

spec fn is_a_click(sound: Excerpt) -> Bool {
  sound.start <= -strip_size
    and sound.start + sound.samples.size > strip_size
    and every i, sample in sound.samples {
      sample == if sound.start + i == 0 { 1.0 } else { 0.0 }
    }
}

// Returns up to `count` samples of `click_response`, from the first arrival on.
pub fn click_start(taps: Taps, count: Size) -> List<F32> {
  at_once = Taps { ..taps, first_at: 0 }
  play_click(at_once, min(count, output_size(at_once, 1)))
}

// A click is played as any other sound is, so that a verdict is about what residents will hear.
fn play_click(taps: Taps, size: Size) -> List<F32> {
  click = padded([1.0], -strip_size, 1 + 2 * strip_size)
  var player = Player.new(taps), response = List.filled(size.round_up(tile_size), F32(0))
  player.fill(Excerpt { start: -strip_size, samples: click }, edit response)
  response.truncate(size)
  response
}
