"""Writes a whole study into a folder, to time the program on: the responses of 100 houses under six
designs, and ten minutes of traffic as 16-bit integers and as 32-bit floats. It takes 400 MB.

    python3 demo/study.py FOLDER
"""
import array
import math
import multiprocessing
import os
import random
import sys
import wave

from street import RATE, muffle, save, traffic


def save_integers(path, samples):
    with wave.open(path, "wb") as file:
        file.setparams((1, 2, RATE, 0, "NONE", ""))
        file.writeframes(array.array("h", (round(32767 * sample) for sample in samples)))


def cut_off(samples, hertz, sections):
    """A steep Butterworth filter, which leaves what a wave simulation would."""
    k = math.tan(math.pi * hertz / RATE)
    for section in range(sections):
        damping = 2 * math.cos(math.pi * (2 * section + 1) / (4 * sections))
        a0 = 1 + damping * k + k * k
        b, a1, a2 = k * k / a0, 2 * (k * k - 1) / a0, (1 - damping * k + k * k) / a0
        near, far, out = 0, 0, []
        for x in samples:
            y = b * x + near
            near, far = 2 * b * x + far - a1 * y, b * x - a2 * y
            out.append(y)
        samples = out
    return samples


def response(number):
    """One to three seconds, with up to two dozen arrivals. One in ten has no highs."""
    rng = random.Random(number)
    first_at = rng.randrange(500, 9000)
    size = int(rng.uniform(1, 3) * RATE) - first_at
    strength = rng.uniform(0.03, 0.4)
    low_fade, high_fade = rng.uniform(0.6, 2.2), rng.uniform(0.3, 0.9)
    level = rng.uniform(0.005, 0.03) * strength

    def noise(height, seconds):
        return [rng.gauss(0, height) * math.exp(-6.9 * n / RATE / seconds) for n in range(size)]

    lows, highs = muffle(noise(1, low_fade), rng.uniform(300, 1200)), noise(0.1, high_fade)
    samples = [level * min(1, n / 2000) * (lows[n] + highs[n]) for n in range(size)]
    for arrival in range(rng.randint(1, 24)):
        delay = rng.randrange(10, 5000) if arrival else 0
        gain = strength * (rng.uniform(0.1, 0.7) * rng.choice([-1, 1]) if arrival else 1)
        pulse = [gain] if rng.random() < 0.4 else muffle([gain] + [0] * 600, rng.uniform(250, 4000))
        for n, sample in enumerate(pulse):
            samples[delay + n] += sample
    if number % 10 == 7:
        samples = cut_off(samples, rng.choice([1000, 2000]), rng.choice([4, 4, 6]))
    return [0.0] * first_at + samples


def write_all(folder):
    os.makedirs(f"{folder}/responses", exist_ok=True)
    with multiprocessing.Pool() as pool:
        for number, samples in enumerate(pool.imap(response, range(600))):
            save(f"{folder}/responses/h{number // 6:02}-d{number % 6}.wav", samples)
    sound = traffic(seconds=600)
    save(f"{folder}/traffic-32.wav", sound)
    save_integers(f"{folder}/traffic-16.wav", sound)


if __name__ == "__main__":
    write_all(sys.argv[1])
