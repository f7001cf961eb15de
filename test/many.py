#!/usr/bin/env python3
"""The built program, $PROGRAM, reduces 1024 responses at a time, and filters through 32 designs at
a time. This checks that in longer runs each one still comes out as it does alone, and that every
batch counts toward the exit code."""
import os
import resource
import sys

sys.dont_write_bytecode = True
sys.path.insert(0, os.path.join(os.path.dirname(os.path.abspath(__file__)), "..", "demo"))
import street
from program import run

COUNT = 2 * 1024 + 1

# A laptop may allow no more open files than this.
resource.setrlimit(resource.RLIMIT_NOFILE, (256, 256))


def results_of(arguments, folder, cores=4):
    """Returns the exit code, the lines of output and of errors, and the files that were saved."""
    ending = run(*arguments, "--out", folder, cores=cores)
    files = {}
    for name in os.listdir(folder):
        with open(f"{folder}/{name}", "rb") as file:
            files[name] = file.read()
    return ending.exit_code, ending.output.splitlines(), ending.errors.splitlines(), files


def reduce(names, folder):
    return results_of(["reduce", *(f"{name}.wav" for name in names), "--taps", "2"], folder)


# The clicks are fit at once. There are 31, so no two batches have them in the same places.
clicks = [f"click{n}" for n in range(31)]
for n, name in enumerate(clicks):
    street.save(f"{name}.wav", [0] * n + [1 / (n + 1)], rate=11025 if n % 5 == 4 else 8000)

# With two taps this is unfit, so it waits through all 13 attempts.
street.save("dense.wav", street.traffic(seconds=1)[:500], rate=8000)
street.save("silent.wav", [0], rate=8000)
alone = {kind: reduce([kind], kind) for kind in clicks + ["dense", "silent"]}
assert [ending[0] for ending in alone.values()] == [0] * 31 + [1, 2]


def check(folder, count, exit_code, odd_ones):
    names, lines, errors, files = [], [], [], {}
    for n in range(count):
        kind, name = odd_ones.get(n, clicks[n % 31]), f"{folder}-{n}"
        os.link(f"{kind}.wav", f"{name}.wav")
        _, its_lines, its_errors, its_files = alone[kind]
        names.append(name)
        lines += [line.replace(kind, name, 1) for line in its_lines]
        errors += [line.replace(kind, name, 1) for line in its_errors]
        files.update({f"{name}.taps": contents for contents in its_files.values()})
    parts = ["exit code", "output", "errors", "files"]
    for part, got, expected in zip(parts, reduce(names, folder), [exit_code, lines, errors, files]):
        assert got == expected, (folder, part)


check("fit", 1025, 0, {})
check("unfit-first", 1025, 1, {0: "dense"})
check("unfit-last", 1025, 1, {1024: "dense"})
check("mixed", COUNT, 2, {1023: "dense", 1024: "silent", 1025: "dense", 2047: "dense"})

# Every fifth click is at another rate than the sound, which is trouble.
street.save("cars.wav", [0.5, -0.25, 0.125], rate=8000)
playable = [name for n, name in enumerate(clicks) if n % 5 != 4]
heard = {kind: results_of(["filter", "cars.wav", f"{kind}/{kind}.taps"], f"heard-{kind}")
         for kind in playable + ["dense", "click4"]}
assert [ending[0] for ending in heard.values()] == [0] * 25 + [1, 2]


def check_filter(folder, cores, exit_code, odd_ones):
    designs, lines, errors, files = [], [], [], {}
    for n in range(2 * 32 + 1):
        kind, name = odd_ones.get(n, playable[n % 25]), f"{folder}-{n}"
        os.link(f"{kind}/{kind}.taps", f"{name}.taps")
        _, its_lines, its_errors, its_files = heard[kind]
        designs.append(f"{name}.taps")
        lines += [line.replace(kind, name, 1) for line in its_lines]
        errors += [line.replace(f"{kind}/{kind}", name, 1) for line in its_errors]
        files.update({f"{name}.heard.wav": contents for contents in its_files.values()})
    results = results_of(["filter", "cars.wav", *designs], folder, cores)
    assert results == (exit_code, lines, errors, files)


check_filter("played", 1, 0, {})
check_filter("skipped-first", 2, 1, {0: "dense"})
check_filter("skipped-last", 4, 1, {64: "dense"})
check_filter("troubled", 3, 2, {31: "click4", 32: "dense"})
