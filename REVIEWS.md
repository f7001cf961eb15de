# Reviews

## 2027-01-08, at 249a442
One bug, in `reduce` and `compare` together. None was found in `--bits 16`.

### Bug: `compare` can name the louder wall as the best, with no warning
It takes responses that are heavy in bass and have a strong echo after `--early`. Each design here
is two equal arrivals, muffled above 70 Hz. Design b's are a tenth weaker than a's.

    PYTHONPATH=demo python3 - <<'END'
    import os
    from street import save, muffle
    def echo(height, at): return muffle([height] + [0] * (at - 1) + [height] + [0] * (95999 - at), 70)
    for name, samples in {"open": [0.5], "a": echo(0.5, 9600), "b": echo(0.45, 7200)}.items():
        os.makedirs(f"tmp/{name}", exist_ok=True)
        save(f"tmp/{name}/h.wav", samples)
    END
    cd tmp
    for design in open a b; do ./main reduce $design/h.wav --out $design; done
    ./main compare open a b

**The right answer** is that b is better, by about 1 dB(A). Fourier transforms of the responses, with
the same bands and weights, give 13.85 for a and 14.82 for b. README.md says that a figure is "how
many dB(A) quieter traffic is at that house". So b should come first, or else be unfit, or the two
should be too close to call.

**The program** says of both "fit: every band is within 0.01 dB". It then ranks a first, with no
close call, and exits with 0:

    a: mean 13.99 dB(A), margin 0.11, least 13.99 at h, goal met at 1
    b: mean 13.56 dB(A), margin 0.11, least 13.56 at h, goal met at 1

- What `filter` plays for b is 3.7 dB too strong from 89 to 160 Hz.
- With 30 Hz for 70, a wins by 1.21 dB(A), where it should lose by 0.99. `--taps 5000` and
  `--tolerance 0.1` don't help. `--early 300ms` does.
- Of 571 random responses that were fit, 78 had a figure that was off by more than their margin. The
  worst were muffled above 30 Hz, and were off by up to 2.8 dB(A).
- No stated limit is broken: the five bands are within the tolerance as the program measures them,
  and the figures are right for the taps. It counts because the winner is wrong, and the only error
  that README.md says the margin ignores is the simulator's.

### Known gaps that could hurt a user, for the owner to decide
1. **A design that's too loud for 16 bits keeps its earlier sound.** Run README.md's `phones`
   example, and then again with `--gain 20`. Only no-wall is refused, so in that folder the 3 m wall
   is 13.6 dB louder than no wall. The exit code is 2, but nothing says that an old file is left,
   and these are the files that get passed around. Should such a refusal remove it?
2. **Noise in a float response passes for the first arrival.** With noise of 1e-5 RMS added, the
   demo's wall-3m starts on sample 16 and not 4260, and is "fit within 0.01 dB". With 16-bit dither
   that was then saved as floats, it starts on sample 9. Should a doubtful start be flagged?
3. **A fit response can gain highs.** Cut off at 5.7 kHz by a 16-pole filter, the demo's no-wall has
   next to nothing above 11 kHz. Its taps put 1% of their energy there, and are "within 0.01 dB".
4. **An arrival after `--early` is smeared, even if it's the strongest.** A response of 0.1, and 0.5
   at 100 ms, becomes 64 taps whose highest sample is 0.14. It's fit, so nothing suggests a longer
   `--early`.

### Small things, not counted as bugs
- An input that's a link is refused with "access is denied" if it's in the `--out` folder and leads
  out of it. README.md only gives such a limit for `compare`. Both also print advice on package.stet.
- A WAV file whose data size is a placeholder, such as 0xffffffff, is refused as "cut short".
- `filter` prints "-0.00 dB" for a response of one sample of 0.9999.

### What was tried, and held
- **16 bits:** 143 random sounds and gains, against the floats. Lengths, levels, the 1.5 steps, the
  silence before the first arrival and each "lower --gain by N dB" were right. The long ones gave
  the same bytes on 1, 2, 3, 4, 7 and 16 cores. So did the floats. Also peaks on each side of 32 and
  32766 steps, odd values of `--bits`, and the longest output allowed (7 s), and one sample more.
- **`reduce` and `compare`:** 600 random responses at 8 to 96 kHz. Each fit one started on the right
  sample, and its figure agreed with a Fourier transform of its taps' click. 1200 odd ones (tones,
  constants, heights from 1e-42 to 1e38, extreme options) gave no panic and no infinite figure. The
  slowest took 39 s on one core, at 384 kHz with `--taps 5000 --tolerance 0.01`. Taps that cancel
  behave as README.md says.
- **Files:** cut short, a WAV header inside another chunk, odd names, pipes, links in and out of
  folders, and outputs as inputs. A sound that's cut, rewritten or replaced during a run, a run
  that's killed, a write that fails, and four runs into one folder all left whole outputs.
