# Notes

## Open questions about the spec
None.

## Rules that must always hold
1. The first arrival stays on its exact sample, and nothing sounds before it.
2. Each band's energy is within the tolerance of the original's, and so is the traffic deviation, or
   the response is flagged as unfit.
3. Every design that `filter` plays is within that run's tolerance in every band and in any traffic
   deviation that it has, and one that's flagged as unfit is never played.
4. All designs share one loudness scale: a response that's half as strong sounds half as strong,
   whatever it's reduced or played with.
5. A response never gets more taps than the budget.
6. A file of taps reads back exactly as it was written, and a damaged one is refused.
7. No saved response starts on an integer sample of two steps or fewer.
8. Every level that `filter` prints is a finite number, and so is every figure of `compare`, however
   loud or faint the taps.
9. `compare` ranks all designs on the same houses, and nothing unfit or unusable gives a figure or
   counts in the ranking.
10. A reduction depends on its two files alone: a design that's half as strong gains 6.02 dB, and
    scaling both alike changes nothing.
11. No 16-bit sample is clipped or wraps around: each is within one and a half steps of its float.
12. The same sound, design and options always give the same bytes, on any number of cores.
13. A design that's refused as too loud or too faint leaves no earlier sound behind.
14. If `compare` ranks one design above another, and doesn't call them too close, their whole
    responses rank the same way on those houses.

## Other rules
- Sound files are mono WAV, from 8 to 384 kHz, with 16-, 24- or 32-bit integers or 32- or 64-bit
  floats. Nothing is resampled or mixed down. Responses have to come from the simulator on one scale.
- Filtered sounds are 32-bit floats by default, and are never clipped. If one of those is over full
  scale, its line says how far to lower `--gain`.
- It's trouble for a design if its filtered sound would overflow a 32-bit float, or if none of its
  samples would reach 2^-126 in size, either before `--gain` or after it. `--gain` is applied after
  the taps, so it can't bring back a sample that they took out of the floats' range.
- The first arrival is the first sample within `--onset-db` of the peak, 60 dB by default.
- A response that's stored as integers is refused if that sample is -2, -1, 1 or 2, even if the file
  has no dither. That goes by the whole stored integer, even if the header says that fewer of its
  bits are valid. It never applies to floats, or to the sound that `filter` plays.
- A response is refused unless all that follows its samples is whole chunks, each named by four
  printable ASCII characters, spaces included. The last byte of padding may be missing. That goes by
  the file's real end, whatever its RIFF size says. The sound that `filter` plays isn't held to this.
- A silent response or sound is refused, and so is a first arrival too faint for a normal 32-bit float.
- A response is refused if its taps wouldn't sound its first arrival within 0.01% of its height.
- Whatever is before the first arrival is dropped, but it still counts in the verdict, traffic included.
- To mend a band's total, a group of the tail's taps may gain 30% or lose 10% of the energy that the
  response has from its window on. If that isn't enough to meet the tolerance, the response is unfit.
- An arrival that's a spread-out pulse may take several taps. Arrivals hand over to the tail during
  the 10 ms after `--early`.
- Every band is judged, however empty, by its energy over the whole response. The tail is fitted to
  the fade as well, but a poor fade alone flags nothing.
- The outer bands run down to 0 Hz and up to half the sample rate.
- If a band is outside the tolerance, the response is tried again with its taps cut off above each of
  12 ceilings, which suits a simulation that has no highs. The first attempt whose bands are fit is
  kept, or else the nearest. One with next to no lows may stay unfit.
- The traffic deviation is the taps' level minus the whole response's, with levels as `compare`
  defines them. It can flag the attempt that's kept, but has no say in which one that is.
- A band's deviation is rounded away from zero, to 0.01 dB, and the traffic deviation to the nearest
  0.01. Both stop at 300 in size, and are held to the tolerance as they're rounded.
- If a band and the traffic are both outside the tolerance, the verdict only names the worst band.
- The same response and options always give the same file.
- An unfit response's taps are still saved, with the flag. `filter` skips them, and removes any
  sound of that name that an earlier run left in its folder.
- `--tolerance` is from 0.01 to 20 dB, and 1 dB by default. A deviation that equals it passes.
  `filter` and `compare` hold a file to the smaller of their own and the one in the file. One that's
  outside that is treated as unfit, and `filter`'s line gives the smaller tolerance. The file of
  taps, and what `show` says of it, don't change.
- Trouble with one file doesn't stop the others. It leaves any earlier output of its name alone,
  unless it's a design that's too loud or too faint, in 16 bits or 32.
- If an earlier sound can't be removed, that's reported as trouble, in place of the reason to remove it.
- A WAV file that changes while it's still needed is trouble for that response, or for each design
  that hasn't yet been saved with that sound.
- `reduce` saves its files and prints their lines once it has reduced them all, 1024 at a time.
- A run is refused if two inputs would have outputs of the same name, ignoring case and how an
  accent is encoded, or if an output would replace an input, even one that's named by way of a link.

### Sounds in 16 bits
- `--bits` is 16 or 32. With 16, a filtered sound is integer PCM with the plain 44-byte header, at
  the floats' rate and length, and its printed level is theirs.
- A sample is its float, after `--gain`, times 32768, plus triangular dither of up to one step either
  way, rounded to the nearest integer.
- There's no dither before the design's first arrival. It runs from there to the end, even where the
  sound is silent. It depends on a sample's position alone, so all designs get the same.
- It's trouble for a design if its largest sample in size, before dither, is over 32766 steps or
  under 32. Whatever would refuse it in 32 bits comes first, including the limit on its length.
- One that's too loud is told the fewest whole decibels by which a lower `--gain` would make it fit,
  even if that would take `--gain` under its limit of -200.

### Comparing designs
- A design is named as its folder was typed, without trailing slashes. A repeated name counts once,
  where it first comes. A run is refused for fewer than two designs, or for a folder that's
  unreadable or has no house.
- Every NAME.taps directly in any of the folders makes NAME a house, unless it starts with a dot.
- A level is a click's power gain, averaged evenly over frequency in each of 18 third octaves, whose
  edges are 100 × 10^((i − 0.5)/10) Hz, and summed with EN 1793-3's traffic weights. Anything above
  half the sample rate counts as silence.
- A reduction is printed within 0.01 dB of exact, unless taps cancel to some 280 dB under their own
  energy. Those still get a figure. Means, their order, the least, the goal and close calls all go
  by figures as printed. Halves are rounded away from zero, and -0.00 is never printed.
- A file that's unfit shows `UNFIT`, whatever its rate. Any other that's missing, damaged or at
  another rate than its house's baseline shows `unusable`, and is trouble. So is one whose taps
  cancel to exact silence, since it has no finite level, and a link that leads out of its folder.
- An older file, which has no traffic deviation, is `unusable` if it would otherwise be fit. It's
  told to be reduced again whatever its rate. `show` and `filter` go by its bands alone.
- If a house's baseline has no figure, its line says only that. Its other files are still checked,
  even against an unfit baseline's rate, and count toward the exit code.
- Houses come in byte order. Designs with equal means stay in the order given, and `least` names the
  first house on a tie. The baseline is ranked too, with reductions of zero.
- `--goal` is from 0 to 40 dB, and a reduction that equals it meets it.
- A design's margin is the mean of its ranked files' largest deviations, in size and with traffic
  included, rounded up to 0.01 dB, plus 0.10. Any two designs whose means differ by no more than
  their margins together are too close to call.
