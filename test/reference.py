#!/usr/bin/env python3
"""Compares the built program's vector code with the textbook solution, worked out another way."""
import cmath
import math
import os
import random
import subprocess

STEP, GRAVITY = 0.01, 9.80665


def peak_sway(ground, period, damping):
    """Returns the peak in meters and its sample, by following the oscillator's complex mode."""
    omega = 2 * math.pi / period
    root = omega * complex(-damping, math.sqrt(1 - damping**2))
    turn = cmath.exp(root * STEP)
    steady = (turn - 1) / root
    rising = (steady / STEP - 1) / root
    mode, sways = 0, [0]
    for before, after in zip(ground, ground[1:]):
        mode = turn * mode - steady * before - rising * (after - before)
        sways.append(abs(mode.imag / root.imag) * GRAVITY)
    return max(sways), sways.index(max(sways))


def compare(size, damping, count):
    """Tries periods from 0.01 to 10 s, of which the first third are too short."""
    rng = random.Random(1)
    samples = [0.3 + rng.gauss(0, 0.2) for _ in range(size)]
    with open("noise", "w") as out:
        out.writelines(f"{i * STEP:.2f}, {a!r}\n" for i, a in enumerate(samples))

    command = ["curves", "noise", "--damping", str(damping), "--from", "0.01", "--count", str(count)]
    rows = subprocess.check_output([os.environ["PROGRAM"], *command], text=True).splitlines()[3:]
    assert len(rows) == count

    offset = math.fsum(samples) / len(samples)
    ground = [a - offset for a in samples]
    for i, row in enumerate(rows):
        _, _, _, sway, sample, _, flag = row.split()
        expected_sway, expected_sample = peak_sway(ground, 0.01 * 1000 ** (i / (count - 1)), damping)
        assert math.isclose(float(sway), expected_sway, rel_tol=1e-4), (row, expected_sway)
        assert int(sample) == expected_sample, (row, expected_sample)
        assert flag == ("short" if i < count // 3 else "ok"), row


compare(size=3000, damping=0.03, count=301)
compare(size=60000, damping=0, count=61)
