"""Spectra for the scripts' checks, which share nothing with the program's own filters."""
import array
import cmath
import math

SIZE = 1 << 18


def load(path):
    with open(path, "rb") as file:
        data = file.read()
    return array.array("f", data[data.index(b"data") + 8:])


def fft(values):
    if len(values) == 1:
        return values
    even, odd = fft(values[::2]), fft(values[1::2])
    odd = [x * cmath.rect(1, -2 * math.pi * k / len(values)) for k, x in enumerate(odd)]
    return [a + b for a, b in zip(even, odd)] + [a - b for a, b in zip(even, odd)]


def power(samples, size=SIZE):
    return [abs(x) ** 2 for x in fft(list(samples) + [0.0] * (size - len(samples)))]


def decibels(ratio):
    return 10 * math.log10(ratio)
