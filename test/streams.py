#!/usr/bin/env python3
"""The built program, $PROGRAM, reads a sound more than once. This checks that a pipe still works,
and that a file which changes between the readings is refused."""
import os
import sys

sys.dont_write_bytecode = True
sys.path.insert(0, os.path.join(os.path.dirname(os.path.abspath(__file__)), "..", "demo"))
import street
from program import run


def read(path):
    with open(path, "rb") as file:
        return file.read()


def run_with_pipe(arguments, pipe, contents, meanwhile=lambda: None):
    """Calls `meanwhile` once the program has got as far as opening the pipe."""
    def feed():
        with open(pipe, "wb") as file:
            meanwhile()
            file.write(contents)
        os.remove(pipe)

    os.mkfifo(pipe)
    ending = run(*arguments.split(), cores=1, meanwhile=feed)
    return ending.exit_code, ending.errors


# With two taps this is unfit, so it's read for all 13 attempts.
street.save("dense.wav", street.traffic(seconds=1)[:3000])
street.save("click.wav", [1.0])
street.save("cars.wav", [0.5, 0.25])

ending = run_with_pipe("reduce dense.wav piped.wav click.wav --taps 2 -o .", "piped.wav",
                       read("dense.wav"))
assert ending == (1, ""), ending
assert read("piped.taps") == read("dense.taps")
assert run_with_pipe("filter piped.wav click.taps -o .", "piped.wav", read("cars.wav")) == (0, "")
assert read("click.heard.wav")[58:66] == read("cars.wav")[-8:]


def halve_unseen():
    """Keeps the file's size and time, as `cp -p` can."""
    before = os.stat("dense.wav")
    street.save("dense.wav", [sample / 2 for sample in street.traffic(seconds=1)[:3000]])
    os.utime("dense.wav", ns=(before.st_atime_ns, before.st_mtime_ns))


changed = "echotaps: {}: it has changed since it was read\n"
for change in [halve_unseen, lambda: street.save("dense.wav", [0.5])]:
    ending = run_with_pipe("reduce dense.wav piped.wav --taps 2 -o out", "piped.wav",
                           read("click.wav"), change)
    assert ending == (2, changed.format("dense.wav")), ending
ending = run_with_pipe("filter cars.wav late.taps -o out", "late.taps", read("click.taps"),
                       lambda: street.save("cars.wav", [0.5, 0.125, 0.25]))
assert ending == (2, changed.format("cars.wav")), ending
assert os.listdir("out") == ["piped.taps"]

# The two designs are the same, but the second would sound half as strong.
street.save("dense.wav", street.traffic(seconds=1)[:3000])
ending = run_with_pipe("filter dense.wav click.taps late.taps -o heard", "late.taps",
                       read("click.taps"), halve_unseen)
assert ending == (2, changed.format("dense.wav")), ending
assert os.listdir("heard") == ["click.heard.wav"]

# Only its time changes, so every read succeeds. That's found after the floats' limits, and before
# those of 16 bits. Just a design that's refused for its level loses its earlier sound.
too_faint = "echotaps: late.taps: the filtered sound would be too faint for 32-bit floats\n"
for height, errors, left in [(1e-30, too_faint, []),
                             (0.5, changed.format("cars.wav"), ["late.heard.wav"])]:
    street.save("cars.wav", [height])
    os.makedirs("earlier", exist_ok=True)
    street.save("earlier/late.heard.wav", [0.5])
    ending = run_with_pipe("filter cars.wav late.taps -o earlier --bits 16 --gain=-200", "late.taps",
                           read("click.taps"), lambda: os.utime("cars.wav", (0, 0)))
    assert (ending, os.listdir("earlier")) == ((2, errors), left), ending
