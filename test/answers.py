#!/usr/bin/env python3
"""Checks that the built program, $PROGRAM, prints and writes the very bytes that an untuned one
does. Only a change of method should alter the checksums. They're from the program of commit 40fad5b,
with the `leeway` of src/tail.stet added to it. Those of reduce also cover the traffic deviations,
which that program didn't measure."""
import glob
import os
import sys
import zlib

sys.dont_write_bytecode = True
sys.path.insert(0, os.path.join(os.path.dirname(os.path.abspath(__file__)), "..", "demo"))
import street
import study
from program import run


def check(folder, expected, *arguments):
    ending = run(*arguments, "--out", folder)
    checksum = zlib.crc32(bytes([ending.exit_code]) + (ending.output + ending.errors).encode())
    for path in sorted(glob.glob(f"{folder}/*")):
        with open(path, "rb") as file:
            # A file of taps ends in its own CRC, which would cancel the rest out of this one.
            checksum = zlib.crc32(file.read()[::-1], checksum)
    assert checksum == expected, (folder, hex(checksum), ending)


def check_reduce():
    numbers = [0, 1, 2, 3, 7, 17, 27, 37]
    for number in numbers:
        street.save(f"{number}.wav", study.response(number))
    houses = [f"{number}.wav" for number in numbers]
    check("usual", 0x820beeaf, "reduce", *houses)
    check("few", 0x8f4136ff, "reduce", *houses, "--taps", "12", "--early", "5ms", "--onset-db", "3")
    check("many", 0x5b8a1dfa, "reduce", *houses[3:5], "--taps", "3000", "--early", "400ms")

    street.save("slow.wav", study.response(4), rate=11025)
    street.save("cd.wav", study.response(47), rate=44100)
    street.save("flat.wav", [0.25] * 9000)
    street.save("ties.wav", ([0.5] + [0] * 399) * 20)
    check("odd", 0x087140bc, "reduce", "slow.wav", "flat.wav", "cd.wav", "ties.wav")


def check_filter():
    sound = street.traffic(seconds=60)
    street.save("floats.wav", sound)
    study.save_integers("integers.wav", sound)
    check("one", 0x87e110ef, "filter", "floats.wav", "usual/0.taps")
    check("ceiling", 0x4db61ae7, "filter", "integers.wav", "usual/7.taps", "--gain", "30")
    check("several", 0x942e8ac8, "filter", "integers.wav", *sorted(glob.glob("usual/*"))[:6])

    # Filters that start at different times may never come to agree on a sound that doesn't vary.
    street.save("steady.wav", [0.25] * len(sound))
    check("steady", 0x0c9406ea, "filter", "steady.wav", "usual/1.taps")


check_reduce()
check_filter()
