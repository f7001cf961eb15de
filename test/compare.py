#!/usr/bin/env python3
"""Runs the built program's compare, from $PROGRAM, on the demo's street, and checks it against
Fourier transforms. Then it runs a whole study, and the longest taps."""
import glob
import os
import shutil
import struct
import sys
import zlib

sys.dont_write_bytecode = True
sys.path.insert(0, os.path.join(os.path.dirname(os.path.abspath(__file__)), "..", "demo"))
import street
import study
from fourier import decibels, load, power
from program import output_of

SIZE = 1 << 17
TRAFFIC = [-20, -20, -18, -16, -15, -14, -13, -12, -11, -9, -8, -9, -10, -11, -13, -15, -16, -18]


def traffic_level(path):
    bins, total = power(load(path), SIZE), 0
    for i, weight in enumerate(TRAFFIC):
        low, high = (100 * 10 ** ((n - 0.5) / 10) * SIZE / street.RATE for n in (i, i + 1))
        inside = sum(bins[k] * (min(k + 0.5, high) - max(k - 0.5, low))
                     for k in range(round(low), round(high) + 1))
        total += 10 ** (weight / 10) * inside / (high - low)
    return decibels(total)


def check_demo():
    """Does the job that README.md shows."""
    street.write_all(".")
    street.save("click.wav", [1.0])
    for name in street.DESIGNS:
        output_of("reduce", *glob.glob(f"houses/{name}/*.wav"), "--out", name)
        output_of("filter", "click.wav", *glob.glob(f"{name}/*.taps"), "--out", f"clicks/{name}")

    lines = output_of("compare", *street.DESIGNS).splitlines()
    for house, line in zip(sorted(street.HOUSES), lines):
        by_taps = [traffic_level(f"clicks/{name}/{house}.heard.wav") for name in street.DESIGNS]
        whole = [traffic_level(f"houses/{name}/{house}.wav") for name in street.DESIGNS]
        for design in (1, 2):
            printed = float(line.replace(",", "").split()[2 * design])
            exact, true = by_taps[0] - by_taps[design], whole[0] - whole[design]
            print(f"{house}: {printed} dB(A), {exact:.4f} by a click, {true:.2f} by the whole response")
            assert abs(printed - exact) < 0.006 and abs(printed - true) < 0.3


def compare_one_house(folder, responses, *options, unfit=None):
    """Reduces each design's response, and compares them. Just the one that's named is unfit."""
    for name, samples in responses.items():
        os.makedirs(f"{folder}/{name}")
        street.save(f"{folder}/{name}/h.wav", samples)
        [line] = output_of("reduce", f"{folder}/{name}/h.wav", "--out", f"{folder}/{name}", *options,
                           exit_code=int(name == unfit)).splitlines()
        assert ("UNFIT: traffic is off by" in line) == (name == unfit), line
    designs = [f"{folder}/{name}" for name in responses]
    output = output_of("compare", *designs, exit_code=int(bool(unfit)))
    return output.replace(f"{folder}/", "").splitlines()


def check_misleading():
    """The taps of these responses match them in all five bands, but not in dB(A)."""
    def bounce(height, at, gap):
        return [0.05] + [0] * (at - 1) + [height] + [0] * (gap - 1) + [0.9 * height]

    clicks = {"open": [0.5], "a": bounce(0.2, 9600, 50), "b": bounce(0.19, 7200, 14)}
    assert compare_one_house("plain", clicks)[-1] == "too close to call: a and b"
    assert compare_one_house("early", clicks, "--early", "300ms")[0] == "h: a 5.25, b 5.79"

    def boom(height, at):
        return street.muffle([height] + [0] * (at - 1) + [height] + [0] * (95999 - at), 70)

    booms = {"open": [0.5], "a": boom(0.5, 9600), "b": boom(0.45, 7200)}
    assert compare_one_house("bass", booms, unfit="b")[0] == "h: a 13.99, b UNFIT (left out)"

    lifted = {name: [sample + 1e-4 for sample in street.response(*first)]
              for name, first in street.DESIGNS.items()}
    assert (compare_one_house("offset", lifted, unfit="wall-5m")[0]
            == "h: wall-3m 7.96, wall-5m UNFIT (left out)")


def check_study():
    """100 houses take turns with six responses, and each design is half as strong as the last."""
    responses = [study.response(number) for number in range(6)]
    designs = [f"d{design}" for design in range(6)]
    for halvings, design in enumerate(designs):
        for number, samples in enumerate(responses):
            street.save(f"{number}.wav", [sample / 2 ** halvings for sample in samples])
        output_of("reduce", *(f"{number}.wav" for number in range(6)), "--out", design)
        for house in range(6, 100):
            shutil.copy(f"{design}/{house % 6}.taps", f"{design}/{house}.taps")

    lines = output_of("compare", *designs).splitlines()
    figures = "d1 6.02, d2 12.04, d3 18.06, d4 24.08, d5 30.10"
    assert lines[:100] == [f"{house}: {figures}" for house in sorted(map(str, range(100)))]
    assert lines[100] == "houses ranked: 100 of 100"
    assert [line.split(":")[0] for line in lines[101:]] == designs[::-1]


def number(value):
    return bytes([value]) if value < 128 else bytes([value % 128 + 128]) + number(value // 128)


def save_echoes(folder, count):
    """Writes sharp taps of height 1 at 8 kHz, spread over all the time that a file can hold."""
    gap = (2 ** 30 - 16) // max(count - 1, 1)
    gain = struct.pack("<f", 1)[1:]
    header = b"ETAP\2" + b"".join(map(number, [8000, 0, 0, 100, 0, 0, 0, 0, 0, 0, count]))
    body = header + number(0) + gain + (number(8 * gap) + gain) * (count - 1) + number(0)
    os.mkdir(folder)
    with open(f"{folder}/a.taps", "wb") as file:
        file.write(body + struct.pack("<I", zlib.crc32(body)))


def check_longest():
    """Echoes that are so far apart add their powers."""
    for folder, count in [("one", 1), ("two", 2), ("most", 5000)]:
        save_echoes(folder, count)
    assert output_of("compare", "one", "two", "most").startswith("a: two -3.01, most -36.99\n")


def check_links():
    """A link that leads out of a design's folder is unusable, but a link to a whole folder isn't."""
    for folder in ["open", "wall"]:
        save_echoes(folder, 1)
    os.symlink("wall", "whole")
    assert output_of("compare", "open", "whole").startswith("a: whole 0.00\n")

    os.mkdir("linked")
    os.symlink("../wall/a.taps", "linked/a.taps")
    output = output_of("compare", "open", "linked", exit_code=2)
    assert output.startswith("a: linked unusable (left out)\n"), output


check_demo()
check_misleading()
check_study()
check_longest()
check_links()
