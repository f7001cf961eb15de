"""Writes a made-up street into a folder: the nearest house's response under three designs, a folder
of three houses' responses for each design, and traffic.

    python3 demo/street.py FOLDER

The acoustics are only a sketch. A higher wall makes the first arrival later, weaker and duller.
"""
import array
import math
import os
import random
import struct
import sys

RATE = 48000

# Each design's first arrival: its sample, its strength, and the hertz above which it's muffled.
DESIGNS = {"no-wall": (4200, 0.30, 20000), "wall-3m": (4260, 0.16, 900), "wall-5m": (4410, 0.10, 350)}

# The same for each house. Further back, and on an upper floor, a wall does less.
HOUSES = {
    "near": DESIGNS,
    "far": {"no-wall": (8400, 0.15, 20000), "wall-3m": (8430, 0.10, 1500), "wall-5m": (8500, 0.07, 600)},
    "upstairs": {"no-wall": (4500, 0.28, 20000), "wall-3m": (4505, 0.25, 6000), "wall-5m": (4560, 0.16, 1100)},
}


def save(path, samples, rate=RATE):
    data = array.array("f", samples).tobytes()
    header = struct.pack("<4sI4s4sIHHIIHH4sI", b"RIFF", 36 + len(data), b"WAVE", b"fmt ", 16, 3, 1,
                         rate, 4 * rate, 4, 32, b"data", len(data))
    with open(path, "wb") as file:
        file.write(header + data)


def muffle(samples, hertz):
    kept, last, out = math.exp(-2 * math.pi * hertz / RATE), 0.0, []
    for sample in samples:
        last = kept * last + (1 - kept) * sample
        out.append(last)
    return out


def response(first_at, strength, hertz, seconds=2):
    rng = random.Random(first_at)
    size = seconds * RATE - first_at

    # The first arrival, the ground, and four house fronts.
    arrivals = [0.0] * size
    for delay, share in [(0, 1), (31, 0.5), (820, 0.45), (1490, -0.3), (2300, 0.25), (3350, 0.15)]:
        arrivals[delay] = strength * share

    # A dense tail, whose highs fade first.
    lows = muffle([rng.gauss(0, 1) * math.exp(-6.9 * n / RATE / 1.4) for n in range(size)], 600)
    highs = [rng.gauss(0, 0.1) * math.exp(-6.9 * n / RATE / 0.5) for n in range(size)]
    tail = [0.012 * strength * min(1, n / 2000) * (lows[n] + highs[n]) for n in range(size)]
    return [0.0] * first_at + [a + b for a, b in zip(muffle(arrivals, hertz), tail)]


def traffic(seconds=10):
    """Noise that swells as a car passes, every three seconds."""
    rng = random.Random(0)
    noise = muffle(muffle([rng.gauss(0, 0.5) for _ in range(seconds * RATE)], 500), 3000)
    return [sample / math.hypot(1, 3 * (n / RATE % 3 - 1.5)) for n, sample in enumerate(noise)]


def write_all(folder):
    os.makedirs(f"{folder}/responses", exist_ok=True)
    for name, first_arrival in DESIGNS.items():
        save(f"{folder}/responses/{name}.wav", response(*first_arrival))
        os.makedirs(f"{folder}/houses/{name}", exist_ok=True)
        for house, designs in HOUSES.items():
            save(f"{folder}/houses/{name}/{house}.wav", response(*designs[name]))
    save(f"{folder}/traffic.wav", traffic())


if __name__ == "__main__":
    write_all(sys.argv[1])
