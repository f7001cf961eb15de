# Notes

## Open questions about the spec
None.

## Rules that must always hold
1. The first arrival stays on its exact sample, and nothing sounds before it.
2. A response is flagged as unfit unless each band's deviation and the traffic deviation are within
   the tolerance. `filter` never plays a design that's flagged, or that has a deviation outside that
   run's tolerance. A tolerance is from 0.01 to 20 dB, and a deviation that equals it, as rounded,
   passes.
3. All designs share one loudness scale: a response that's half as strong sounds half as strong,
   whatever it's reduced or played with.
4. A response never gets more taps than the budget.
5. A file of taps reads back exactly as it was written, and a damaged one is refused.
6. A response that's stored as integers is refused if its first arrival is -2, -1, 1 or 2, even if it
   has no dither. That goes by the whole stored integer, however few bits its header calls valid.
7. Every number of decibels that `filter` or `compare` prints is finite, however loud or faint the
   taps.
8. `compare` ranks all designs on the same houses, and nothing unfit or unusable gives a figure or
   counts in the ranking.
9. A reduction depends on its two files alone: a design that's half as strong gains 6.02 dB, and
   scaling both alike changes nothing.
10. If `compare` ranks one design above another, and doesn't call them too close, their whole
    responses rank the same way on those houses.
11. No 16-bit sample is clipped or wraps around: each is within one and a half steps of its float.
12. The same inputs and options always give the same bytes, on any number of cores.
13. A design that `filter` finds unfit, too loud or too faint leaves no earlier sound behind, in 16 bits
    or 32. If that can't be removed, the failure is reported in place of the reason to remove it.

## Other rules

### Files
- A WAV file has a rate from 8 to 384 kHz, and 16-, 24- or 32-bit integers or 32- or 64-bit floats.
  Nothing is resampled or mixed down, and a silent response or sound is refused.
- A chunk after a response's samples has to be named by four printable ASCII characters, spaces
  included, and may lack its last byte of padding. That goes by the file's real end, whatever its
  RIFF size says.
- Trouble with one response or design doesn't stop the others.
- A WAV file that changes while it's still needed is trouble for that response, or for each design
  that hasn't yet been saved with that sound.
- A run is refused if two inputs would have outputs of the same name, ignoring case and how an
  accent is encoded, or if an output would replace an input, even one that's named by way of a link.

### Reducing
- A response is refused if its first arrival is too faint for a normal 32-bit float, or if its taps
  wouldn't sound that arrival within 0.01% of its height.
- Whatever is before the first arrival is dropped, but it still counts in the verdict, traffic included.
- An arrival that's a spread-out pulse may take several taps. Arrivals hand over to the tail during
  the 10 ms after `--early`.
- To mend a band's total, a group of the tail's taps may gain 30% or lose 10% of the energy that the
  response has from its window on. If that isn't enough to meet the tolerance, the response is unfit.
- Every band is judged, however empty, by its energy over the whole response, and the lowest runs down
  to 0 Hz. A poor fade alone flags nothing.
- If a band is outside the tolerance, the response is tried again with its taps cut off above each of
  12 ceilings, which suits a simulation that has no highs. The first attempt whose bands are all within
  it is kept, or else the nearest, whatever its traffic deviation. One with next to no lows may stay
  unfit.
- A band's deviation is rounded away from zero, to 0.01 dB, and the traffic deviation to the nearest
  0.01. Both stop at 300 in size.
- An unfit response's taps are still saved, with the flag. If a band and the traffic are both outside
  the tolerance, the verdict only names the worst band.
- `reduce` saves its files and prints their lines once it has reduced them all, 1024 at a time.

### Filtering
- An unfit design's line gives the smaller of the file's tolerance and the run's.
- A sound in 32-bit floats is saved unclipped even if it's over full scale. Its line then says how far
  to lower `--gain`.
- A design is too loud if its sound would overflow a 32-bit float. It's too faint if none of its
  samples would reach 2^-126 in size, either before `--gain` or after it, since `--gain` is applied
  after the taps.
- Whatever would refuse a sound in 32 bits comes before the limits of 16, including the limit on its
  length. Those limits go by its samples before dither.
- A 16-bit sound has the plain 44-byte header, and the floats' rate and length. A sample is its float,
  after `--gain`, times 32768, plus the dither, rounded to the nearest integer.
- Dither runs to the end, even where the sound is silent. It depends on a sample's position alone, so
  all designs get the same.
- A design that's too loud for 16 bits is told the fewest whole decibels that are enough, even if that
  would take `--gain` under its limit of -200.

### Comparing
- A design is named as its folder was typed, without trailing slashes. A repeated name counts once,
  where it first comes. A run is refused for fewer than two designs, or for a folder that's
  unreadable or has no house.
- Every NAME.taps directly in any of the folders makes NAME a house, unless it starts with a dot.
- A level is a click's power gain, averaged evenly over frequency in each of 18 third octaves, whose
  edges are 100 × 10^((i − 0.5)/10) Hz, and summed with the traffic weights. Anything above half the
  sample rate counts as silence.
- A reduction is printed within 0.01 dB of exact for its taps, unless they all but cancel. Means, their
  order, the least, the goal and close calls all go by figures as printed. Halves are rounded away from
  zero, and -0.00 is never printed.
- A file that's unfit shows `UNFIT`, whatever its rate or age. One that's `unusable` is trouble, and an
  older one is told to be reduced again, whatever its rate.
- If a house's baseline has no figure, its line says only that. Its other files are still checked,
  even against an unfit baseline's rate, and count toward the exit code.
- Houses come in byte order. Designs with equal means stay in the order given, and `least` names the
  first house on a tie.
- `--goal` is from 0 to 40 dB.
