# Reviews

## 2027-01-08, at 249a442
One bug, in `reduce` and `compare` together. None was found in `--bits 16`.

### Bug: `compare` can name the louder wall as the best, with no warning
It takes responses that are heavy in bass and have a strong echo after `--early`. Each design here
is two equal arrivals, muffled above 70 Hz. Design b's are a tenth weaker than a's.

    PYTHONPATH=demo python3 - <<'END'
    import os
    from street import save, muffle
    def echo(height, at): return muffle([height] + [0] * (at - 1) + [height] + [0] * (95999 - at), 70)
    for name, samples in {"open": [0.5], "a": echo(0.5, 9600), "b": echo(0.45, 7200)}.items():
        os.makedirs(f"tmp/{name}", exist_ok=True)
        save(f"tmp/{name}/h.wav", samples)
    END
    cd tmp
    for design in open a b; do ./main reduce $design/h.wav --out $design; done
    ./main compare open a b

**The right answer** is that b is better, by about 1 dB(A). Fourier transforms of the responses, with
the same bands and weights, give 13.85 for a and 14.82 for b. README.md says that a figure is "how
many dB(A) quieter traffic is at that house". So b should come first, or else be unfit, or the two
should be too close to call.

**The program** says of both "fit: every band is within 0.01 dB". It then ranks a first, with no
close call, and exits with 0:

    a: mean 13.99 dB(A), margin 0.11, least 13.99 at h, goal met at 1
    b: mean 13.56 dB(A), margin 0.11, least 13.56 at h, goal met at 1

- What `filter` plays for b is 3.7 dB too strong from 89 to 160 Hz.
- With 30 Hz for 70, a wins by 1.21 dB(A), where it should lose by 0.99. `--taps 5000` and
  `--tolerance 0.1` don't help. `--early 300ms` does.
- Of 571 random responses that were fit, 78 had a figure that was off by more than their margin. The
  worst were muffled above 30 Hz, and were off by up to 2.8 dB(A).
- No stated limit is broken: the five bands are within the tolerance as the program measures them,
  and the figures are right for the taps. It counts because the winner is wrong, and the only error
  that README.md says the margin ignores is the simulator's.

### Known gaps that could hurt a user, for the owner to decide
1. **A design that's too loud for 16 bits keeps its earlier sound.** Run README.md's `phones`
   example, and then again with `--gain 20`. Only no-wall is refused, so in that folder the 3 m wall
   is 13.6 dB louder than no wall. The exit code is 2, but nothing says that an old file is left,
   and these are the files that get passed around. Should such a refusal remove it?
2. **Noise in a float response passes for the first arrival.** With noise of 1e-5 RMS added, the
   demo's wall-3m starts on sample 16 and not 4260, and is "fit within 0.01 dB". With 16-bit dither
   that was then saved as floats, it starts on sample 9. Should a doubtful start be flagged?
3. **A fit response can gain highs.** Cut off at 5.7 kHz by a 16-pole filter, the demo's no-wall has
   next to nothing above 11 kHz. Its taps put 1% of their energy there, and are "within 0.01 dB".
4. **An arrival after `--early` is smeared, even if it's the strongest.** A response of 0.1, and 0.5
   at 100 ms, becomes 64 taps whose highest sample is 0.14. It's fit, so nothing suggests a longer
   `--early`.

### Small things, not counted as bugs
- An input that's a link is refused with "access is denied" if it's in the `--out` folder and leads
  out of it. README.md only gives such a limit for `compare`. Both also print advice on package.stet.
- A WAV file whose data size is a placeholder, such as 0xffffffff, is refused as "cut short".
- `filter` prints "-0.00 dB" for a response of one sample of 0.9999.

### What was tried, and held
- **16 bits:** 143 random sounds and gains, against the floats. Lengths, levels, the 1.5 steps, the
  silence before the first arrival and each "lower --gain by N dB" were right. The long ones gave
  the same bytes on 1, 2, 3, 4, 7 and 16 cores. So did the floats. Also peaks on each side of 32 and
  32766 steps, odd values of `--bits`, and the longest output allowed (7 s), and one sample more.
- **`reduce` and `compare`:** 600 random responses at 8 to 96 kHz. Each fit one started on the right
  sample, and its figure agreed with a Fourier transform of its taps' click. 1200 odd ones (tones,
  constants, heights from 1e-42 to 1e38, extreme options) gave no panic and no infinite figure. The
  slowest took 39 s on one core, at 384 kHz with `--taps 5000 --tolerance 0.01`. Taps that cancel
  behave as README.md says.
- **Files:** cut short, a WAV header inside another chunk, odd names, pipes, links in and out of
  folders, and outputs as inputs. A sound that's cut, rewritten or replaced during a run, a run
  that's killed, a write that fails, and four runs into one folder all left whole outputs.

## 2027-01-08, at 6c3e161
Two bugs. Both are kin to the one above, which is still there: a fit response's figure is wrong by far
more than its margin. They show it on other input, so try any cure on all three.

### Bug 1: `compare` also names the louder wall first when there's no extra bass
Each design here is three plain clicks: a weak first arrival, an echo after `--early`, and that echo's
bounce off the ground. Nothing is muffled.

    PYTHONPATH=demo python3 - <<'END'
    import os
    from street import save
    def echo(height, at, gap): return [0.05] + [0] * (at - 1) + [height] + [0] * (gap - 1) + [0.9 * height]
    for name, samples in {"open": [0.5], "a": echo(0.2, 9600, 50), "b": echo(0.19, 7200, 14)}.items():
        os.makedirs(f"tmp/{name}", exist_ok=True)
        save(f"tmp/{name}/h.wav", samples)
    END
    cd tmp
    for design in open a b; do ./main reduce $design/h.wav --out $design; done
    ./main compare open a b

**The right answer** is 5.25 for a and 5.79 for b, by Fourier transforms of the responses. The program
gives just those with `--early 300ms`. So b should come first, or be unfit, or be too close to call.

**The program** says of both "fit: every band is within 0.01 dB", names no close call, and exits with 0:

    a: mean 5.66 dB(A), margin 0.11, least 5.66 at h, goal met at 1
    b: mean 5.11 dB(A), margin 0.11, least 5.11 at h, goal met at 1

- `--taps 5000` and `--tolerance 0.1` change nothing.
- README.md only warns of responses that are "heavy in bass", so a user would trust these.
- Of 72 random responses of this shape at 48 kHz, some of them muffled, 36 were off by more than their
  margin, and the worst by 0.67 dB(A). So were 13 of 72 with repeated echoes, as between parallel
  walls, by up to 0.32.

### Bug 2: an offset that nobody could hear becomes rumble, and costs a wall 1.7 dB(A)
This adds 0.0001, which is three 16-bit steps, to every sample of the demo's responses.

    PYTHONPATH=demo python3 - <<'END'
    import os
    from street import DESIGNS, response, save
    for name, first in DESIGNS.items():
        os.makedirs(f"tmp/{name}", exist_ok=True)
        save(f"tmp/{name}/h.wav", [sample + 1e-4 for sample in response(*first)])
    END
    cd tmp
    for design in no-wall wall-3m wall-5m; do ./main reduce $design/h.wav --out $design; done
    ./main compare no-wall wall-3m wall-5m

**The right answer** for wall-5m is 14.78, by Fourier transforms. It's the same as without the offset,
to 0.01 dB, since `compare`'s bands start at 89 Hz. So it should get about that, or be flagged.

**The program** says that it's "fit: every band is within 0.01 dB", and exits with 0:

    wall-5m: mean 13.06 dB(A), margin 0.11, least 13.06 at h, goal met at 1

- The best wall loses the most. Wall-3m only goes from 8.15 to 7.96.
- With the demo's traffic cut off below 40 Hz, `filter` prints -14.61 dB for wall-5m. Filtering by
  the whole response gives -19.14.
- The offset also passes for wall-5m's first arrival (gap 2 above), but that isn't all of it. If it
  only starts at the true first arrival, the level is 2.5 dB(A) too high, with a margin of 1.06.
- Rounding down can make such an offset. At a quarter of its strength, and rounded down to 16-bit
  steps, wall-5m is 0.56 dB(A) too loud, with a margin of 0.18.
- With an offset of 0.0002 or more, wall-5m is rightly unfit.

### Known gaps that could hurt a user, for the owner to decide
The four above still stand, as no code has changed. No others were found.

### Small things, not counted as bugs
- If the standard output is a full disk, the exit code is 101, where README.md gives 2 for trouble.
- A WAV file whose data size is too small, as if its header was never finished, is read only that far,
  with no warning. Cut to 4400 samples that way, wall-3m is fit, and 2.2 dB quieter.
- A house whose accent is encoded differently in two folders counts as two houses that look alike.
  Both are reported as missing, and left out.
- `--out new/../taps` is refused with "access is denied" if new/ doesn't exist.

### What was tried, and held
- **Responses like a simulator's:** 288 at 16 to 192 kHz, with arrivals between samples, muffling, and
  lows or highs cut off. One was unfit, and the others were within 0.3 dB(A) of their transforms.
- **Changing one thing:** 319 responses were each halved, scaled by 0.9 and by 2^-60, turned upside
  down, padded, delayed and stored in 24 bits. No figure was more than 0.09 dB from what it should be.
- **The first arrival:** of 400 steeply filtered responses, with `--onset-db` from 0 to 1000, none was
  refused for its height but 12 that start too faint for a normal float.
- **The player:** 300 handmade files of taps, with delays and lengths on each side of powers of two.
  Each sound matched a convolution with the file's click to 2 parts in a million of its peak, with the
  right length, level and first sample.
- **Ten minutes** of noise, long silences, a constant, a tone and subnormal floats took `filter` under
  a second, with the same bytes on one core and on four. As responses, they took `reduce` 6 s at most.
- **WAV files:** each encoding, extensible headers, fewer valid bits, chunks in other orders, missing
  padding, and the same file twice over. Stereo, 8 bits, RF64 and NaN are refused.
- **The command line:** each way to write an option, odd numbers, names that are very long or aren't
  UTF-8, one folder under several names, a folder or a pipe named like taps, and 1500 responses or
  100 designs with only 64 open files allowed.
