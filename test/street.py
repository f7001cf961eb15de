#!/usr/bin/env python3
"""Runs the built program, $PROGRAM, on the demo's street, and checks it against Fourier transforms
that share nothing with its own filters. Then it runs long inputs and the largest options."""
import glob
import math
import os
import sys

sys.dont_write_bytecode = True
sys.path.insert(0, os.path.join(os.path.dirname(os.path.abspath(__file__)), "..", "demo"))
import street
from fourier import SIZE, decibels, load, power
from program import output_of

EDGES = [0, 160, 450, 1250, 3550, street.RATE // 2]


def check_street():
    street.write_all(".")
    output_of("reduce", *glob.glob("responses/*.wav"), "--out", "taps")
    street.save("click.wav", [1.0])
    street.save("car.wav", load("traffic.wav")[:3 * street.RATE])
    car = power(load("car.wav"))

    for name, (first_at, _, _) in street.DESIGNS.items():
        assert os.path.getsize(f"taps/{name}.taps") < 2000
        output_of("filter", "click.wav", f"taps/{name}.taps", "--out", "clicks")
        original, reduced = load(f"responses/{name}.wav"), load(f"clicks/{name}.heard.wav")
        assert not any(reduced[:first_at])
        assert math.isclose(reduced[first_at], original[first_at], rel_tol=1e-4)

        before, after = power(original), power(reduced)
        for low, high in zip(EDGES, EDGES[1:]):
            band = slice(low * SIZE // street.RATE, high * SIZE // street.RATE)
            off = decibels(sum(after[band]) / sum(before[band]))
            assert abs(off) < 1, (name, low, off)

        # The level that's printed is the one that filtering by the whole response would give.
        line = output_of("filter", "car.wav", f"taps/{name}.taps", "--out", "heard")
        printed = float(line.split()[1])
        exact = decibels(sum(a * b for a, b in zip(car, before)) / sum(car))
        print(f"{name}: {printed} dB by taps, {exact:.2f} dB by the whole response")
        assert abs(printed - exact) < 0.3


def check_large():
    long_response = street.response(*street.DESIGNS["wall-3m"], seconds=30)
    street.save("long.wav", long_response)
    street.save("fast.wav", long_response, rate=384000)
    output_of("reduce", "long.wav", "fast.wav", "--out", "taps", "--taps", "5000", "--early", "1s")

    # Past 2^22 samples, the taps' level is worked out in another way.
    for gap in [1 << 21, 1 << 23]:
        street.save("apart.wav", [0.5, -0.25] + [0] * gap + [1e-6])
        line = output_of("reduce", "apart.wav", "--out", "taps")
        assert line.endswith("traffic within 0.00 dB(A)\n")

    street.save("minutes.wav", load("traffic.wav") * 30)
    output_of("filter", "minutes.wav", "taps/wall-3m.taps", "--out", "heard")
    heard, period = load("heard/wall-3m.heard.wav"), 10 * street.RATE

    # The sound repeats, so its last turn has to come out as its second did.
    assert max(abs(a - b) for a, b in zip(heard[period:2 * period], heard[29 * period:])) < 1e-6


check_street()
check_large()
