#!/usr/bin/env python3
"""Writes made-up earthquakes as PEER AT2 files: make_quakes.py FOLDER [COUNT [SAMPLES]]"""
import math
import os
import random
import sys

STEP = 0.005


def quake(seed, samples):
    """Returns noise that has passed through a layer of soil, and that swells and fades."""
    rng = random.Random(seed)
    omega = 2 * math.pi / rng.uniform(0.2, 0.9)
    damping = rng.uniform(0.3, 0.7)
    peak = 0.04 * 15 ** rng.random()
    position = velocity = slow = slower = 0.0
    ground = []
    for i in range(samples):
        rise = 6 * i / samples
        bedrock = rng.gauss(0, 1) * (rise * math.exp(1 - rise)) ** 2
        surface = -2 * damping * omega * velocity - omega * omega * position
        velocity += (surface - bedrock) * STEP
        position += velocity * STEP

        # Two high-pass filters keep the ground from wandering off.
        slow += (surface - slow) * STEP
        slower += (surface - slow - slower) * STEP
        ground.append(surface - slow - slower)

    scale = peak / max(map(abs, ground))
    return [a * scale for a in ground]


def write(path, ground):
    with open(path, "w") as out:
        out.write("MADE-UP RECORD\nNot a real earthquake\nACCELERATION TIME SERIES IN UNITS OF G\n")
        out.write(f"NPTS= {len(ground)}, DT= {STEP} SEC\n")
        for at in range(0, len(ground), 5):
            out.write("".join(f"{a:15.7E}" for a in ground[at : at + 5]) + "\n")


if __name__ == "__main__":
    if len(sys.argv) < 2:
        sys.exit(__doc__)

    folder = sys.argv[1]
    count = int(sys.argv[2]) if len(sys.argv) > 2 else 8
    samples = int(sys.argv[3]) if len(sys.argv) > 3 else 8000
    os.makedirs(folder, exist_ok=True)
    for number in range(1, count + 1):
        write(os.path.join(folder, f"quake{number}.AT2"), quake(number, samples))
