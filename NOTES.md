# Notes

## Open questions about the spec
- **Should a sound be refused if it's only too faint before `--gain`?** Today the limit of 2^-126
  applies to what's saved. Noise of height 1e-44 with `--gain 200` passes it, but the taps have lost
  most of its precision by then, and the demo's 5 m wall comes out 14 dB too quiet.

## Rules that must always hold
1. The first arrival stays on its exact sample, and nothing sounds before it.
2. Each band's energy is within the tolerance of the original's, or the response is flagged as unfit.
3. Every design that `filter` plays is within that run's tolerance in every band, and one that's
   flagged as unfit is never played.
4. All designs share one loudness scale: a response that's half as strong sounds half as strong,
   whatever it's reduced or played with.
5. A response never gets more taps than the budget.
6. A file of taps reads back exactly as it was written, and a damaged one is refused.
7. No saved response starts on an integer sample of two steps or fewer.
8. Every level that `filter` prints is a finite number.

## Other rules
- Sound files are mono WAV, from 8 to 384 kHz, with 16-, 24- or 32-bit integers or 32- or 64-bit
  floats. Nothing is resampled or mixed down. Responses have to come from the simulator on one scale.
- Filtered sounds are 32-bit floats and are never clipped. If one is over full scale, its line says
  how far to lower `--gain`.
- It's trouble for a design if its filtered sound would overflow a 32-bit float, or if none of its
  samples would reach 2^-126 in size. `--gain` is applied after the taps, so it can't bring back a
  sample that they took out of the floats' range.
- The first arrival is the first sample within `--onset-db` of the peak, 60 dB by default.
- A response that's stored as integers is refused if that sample is -2, -1, 1 or 2, even if the file
  has no dither. That goes by the whole stored integer, even if the header says that fewer of its
  bits are valid. It never applies to floats, or to the sound that `filter` plays.
- A silent response or sound is refused, and so is a first arrival too faint for a normal 32-bit float.
- A response is refused if its taps wouldn't sound its first arrival within 0.01% of its height.
- Whatever is before the first arrival is dropped, but its energy still counts in the verdict.
- To mend a band's total, a group of the tail's taps may gain 30% or lose 10% of the energy that the
  response has from its window on. If that isn't enough to meet the tolerance, the response is unfit.
- An arrival that's a spread-out pulse may take several taps. Arrivals hand over to the tail during
  the 10 ms after `--early`.
- Every band is judged, however empty, by its energy over the whole response. The tail is fitted to
  the fade as well, but a poor fade alone flags nothing.
- The outer bands run down to 0 Hz and up to half the sample rate.
- If a response is unfit, it's tried again with its taps cut off above each of 12 ceilings, which
  suits a simulation that has no highs. The first fit attempt is kept, or else the nearest. One with
  next to no lows may stay unfit.
- Deviations are rounded away from zero, to 0.01 dB.
- The same response and options always give the same file.
- An unfit response's taps are still saved, with the flag. `filter` skips them, and removes any
  sound of that name that an earlier run left in its folder.
- `--tolerance` is from 0.01 to 20 dB, and 1 dB by default, in both commands. A deviation that equals
  it passes. `filter` holds a design to the smaller of its own and the one in the design's file. One
  that's outside that is treated as unfit, and its line gives the smaller tolerance. Its file of taps,
  and what `show` says of it, don't change.
- Trouble with one file doesn't stop the others, and leaves any earlier output of its name alone.
- A WAV file that changes while it's still needed is trouble for that response, or for each design
  that hasn't yet been saved with that sound.
- `reduce` saves its files and prints their lines once it has reduced them all, 1024 at a time.
- A run is refused if two inputs would have outputs of the same name, ignoring case and how an
  accent is encoded, or if an output would replace an input, even one that's named by way of a link.
