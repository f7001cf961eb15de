// What a player should give, worked out from the taps a sample and a voice at a time.

part of player

// A voice's arrivals, each with the gain that's stored for it.
spec fn singles(taps: [Arrival], colors: Mixer, voice: Voice) -> [Single] {
  taps.filter(arrival => arrival.voice == voice).map(arrival => Single {
    delay: arrival.delay - colors.lead(voice),
    gain: arrival.gain.value(),
  })
}

// Sample i of the block at `at`, for a voice's arrivals and the tail's first `count` groups.
spec fn plain_sum(
  taps: Taps,
  colors: Mixer,
  voice: Voice,
  count: Int,
  sound: [F32],
  at: Int,
  i: Int,
) -> F32 {
  require 0 <= count <= taps.tail.size

  if count == 0 {
    return sums.arrivals_sum(singles(taps.arrivals, colors, voice), sound, at, i)
  }

  earlier = plain_sum(taps, colors, voice, count - 1, sound, at, i)
  group = taps.tail[count - 1]
  from = at + colors.lead(voice)
  if voices.of_band(group.band) != voice or sums.is_out_of_reach(group.taps, sound, from) {
    return earlier
  }

  earlier + group.gain.value() * sums.signed_sum(group.taps, sound, from, i)
}
