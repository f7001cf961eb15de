// What a player should give, worked out from the taps a sample and a voice at a time.

part of player

// A voice's arrivals, each with the gain that's stored for it.
spec fn singles(taps: [Arrival], colors: Mixer, voice: Voice) -> [Single] {
  taps.filter(arrival => arrival.voice == voice).map(arrival => Single {
    delay: arrival.delay - colors.lead(voice),
    gain: arrival.gain.value(),
  })
}

// Sample i of the block at `at`, for a voice's arrivals and the tail's first `count` groups.
spec fn plain_sum(
  taps: Taps,
  colors: Mixer,
  voice: Voice,
  count: Int,
  sound: [F32],
  at: Int,
  i: Int,
) -> F32 {
  require 0 <= count <= taps.tail.size

  if count == 0 {
    return sums.arrivals_sum(singles(taps.arrivals, colors, voice), sound, at, i)
  }

  earlier = plain_sum(taps, colors, voice, count - 1, sound, at, i)
  group = taps.tail[count - 1]
  from = at + colors.lead(voice)
  if voices.of_band(group.band) != voice or sums.is_out_of_reach(group.taps, sound, from) {
    return earlier
  }

  earlier + group.gain.value() * sums.signed_sum(group.taps, sound, from, i)
}

// What a voice's filter is given for `count` samples from `time` on.
spec fn Engine.input(self, voice: Voice, sound: Excerpt, time: Int, count: Int) -> [F32] {
  range_list(0, max(count, 0)).map(i => {
    at = time + i / block_size * block_size - sound.start
    plain_sum(@taps, @mixer, voice, @taps.tail.size, sound.samples, at, i % block_size)
  })
}

spec fn Engine.inputs(self, sound: Excerpt, time: Int, count: Int) -> [[F32]] {
  range_list(0, lane_count).map(voice => @input(voice, sound, time, count))
}

// The plain filters, as they are when the player's next sample is due.
pub spec fn Player.filters(self, sound: Excerpt) -> [[Stage]] {
  saved = @engine.mixer.filters(@engine.memory)
  if @position > 0 { return saved }
  plain.all_reached(saved, @engine.inputs(sound, -@first_at - tile_size, tile_size), tile_size)
}

pub spec fn Player.inputs(self, sound: Excerpt, count: Int) -> [[F32]] {
  @engine.inputs(sound, @position - @first_at, count)
}
