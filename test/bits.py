#!/usr/bin/env python3
"""Checks the 16-bit sounds of the built program, $PROGRAM, against its floats, as Python reads them,
and that neither kind depends on the number of cores."""
import array
import filecmp
import os
import sys
import wave

sys.dont_write_bytecode = True
sys.path.insert(0, os.path.join(os.path.dirname(os.path.abspath(__file__)), "..", "demo"))
import street
from fourier import load
from program import output_of, run


def load_integers(path):
    with wave.open(path) as file:
        assert file.getparams()[:3] == (1, 2, street.RATE)
        assert os.path.getsize(path) == 44 + 2 * file.getnframes()
        return array.array("h", file.readframes(file.getnframes()))


def check_near(name, first_at):
    integers, floats = load_integers(f"16/{name}.heard.wav"), load(f"32/{name}.heard.wav")
    assert len(integers) == len(floats) and not any(integers[:first_at])
    errors = [stored - 32768 * sample for stored, sample in zip(integers, floats)]
    assert max(map(abs, errors)) <= 1.5

    # Triangular dither and rounding together have a power of a quarter step squared.
    power = sum(error * error for error in errors) / (len(errors) - first_at)
    assert abs(power - 0.25) < 0.005, (name, power)


def check_house():
    """Hears the nearest house under all three designs, as README.md does."""
    designs = [f"taps/{name}.taps" for name in street.DESIGNS]
    small, large = (run("filter", "traffic.wav", *designs, "--out", bits, "--bits", bits, cores=4)
                    for bits in ["16", "32"])
    assert small == large and small.exit_code == 0, (small, large)
    for name, (first_at, _, _) in street.DESIGNS.items():
        check_near(name, first_at)


def check_cores():
    """The sound is long enough to share out, and its joins fall in traffic, silence and a hum."""
    cars, quarter = load("traffic.wav"), 24 * street.RATE
    street.save("long.wav", cars * 3 + array.array("f", [0] * quarter + [0.125] * quarter) + cars)
    command = ["filter", "long.wav", "taps/wall-3m.taps"]
    for bits in ["16", "32"]:
        alone = run(*command, "--out", bits, "--bits", bits, cores=1)
        assert alone.exit_code == 0, alone
        for cores in [2, 3, 4]:
            assert run(*command, "--out", "shared", "--bits", bits, cores=cores) == alone
            assert filecmp.cmp(f"{bits}/wall-3m.heard.wav", "shared/wall-3m.heard.wav", shallow=False)
    check_near("wall-3m", street.DESIGNS["wall-3m"][0])


def check_advice():
    """Taking off what it says is enough, and a decibel less isn't."""
    def play(gain):
        return run("filter", "long.wav", "taps/wall-3m.taps", "--out", "loud", "--bits", "16",
                   "--gain", str(gain), cores=4)

    code, _, message = play(60)
    assert code == 2 and os.listdir("loud") == [], message
    excess = int(message.split("lower --gain by ")[1].split()[0])
    assert "lower --gain by 1 dB" in play(61 - excess).errors
    assert play(60 - excess).exit_code == 0


street.write_all(".")
output_of("reduce", *(f"responses/{name}.wav" for name in street.DESIGNS), "--out", "taps")
check_house()
check_cores()
check_advice()
