#!/usr/bin/env python3
"""Compares the built program's vector code with the textbook solution, worked out another way."""
import cmath
import math
import os
import random
import statistics
import subprocess

STEP, GRAVITY = 0.01, 9.80665


def sways_of(ground, period, damping):
    """Returns the sway in meters at each sample, by following the oscillator's complex mode."""
    omega = 2 * math.pi / period
    root = omega * complex(-damping, math.sqrt(1 - damping**2))
    turn = cmath.exp(root * STEP)
    steady = (turn - 1) / root
    rising = (steady / STEP - 1) / root
    mode, sways = 0, [0]
    for before, after in zip(ground, ground[1:]):
        mode = turn * mode - steady * before - rising * (after - before)
        sways.append(mode.imag / root.imag * GRAVITY)
    return sways


def peak_of(sways):
    """Returns the peak and its sample."""
    sizes = list(map(abs, sways))
    return max(sizes), sizes.index(max(sizes))


def record(name, samples):
    """Writes a file, and returns its samples without their offset."""
    with open(name, "w") as out:
        out.writelines(f"{i * STEP:.2f}, {a!r}\n" for i, a in enumerate(samples))

    offset = math.fsum(samples) / len(samples)
    return [a - offset for a in samples]


def compare(size, damping, count):
    """Tries periods from 0.01 to 10 s, of which the first third are too short."""
    rng = random.Random(1)
    ground = record("noise", [0.3 + rng.gauss(0, 0.2) for _ in range(size)])

    command = ["curves", "noise", "--damping", str(damping), "--from", "0.01", "--count", str(count)]
    rows = subprocess.check_output([os.environ["PROGRAM"], *command], text=True).splitlines()[3:]
    assert len(rows) == count

    for i, row in enumerate(rows):
        _, _, _, sway, sample, _, flag = row.split()
        expected_sway, expected_sample = peak_of(sways_of(ground, 0.01 * 1000 ** (i / (count - 1)), damping))
        assert math.isclose(float(sway), expected_sway, rel_tol=1e-4), (row, expected_sway)
        assert int(sample) == expected_sample, (row, expected_sample)
        assert flag == ("short" if i < count // 3 else "ok"), row


def compare_pair(sizes, likeness, damping, count):
    """Tries every angle at every sample. The second component has `likeness` of the first in it."""
    rng = random.Random(2)
    first = [0.3 + rng.gauss(0, 0.2) * math.sin(3 * i / sizes[0]) for i in range(sizes[0])]
    second = [likeness * a + (1 - abs(likeness)) * rng.gauss(0, 0.2) for a in first[: sizes[1]]]
    grounds = record("north", first), record("east", second) + [0] * (sizes[0] - sizes[1])

    command = ["curves", "north", "--with", "east", "--damping", str(damping), "--count", str(count)]
    rows = subprocess.check_output([os.environ["PROGRAM"], *command], text=True).splitlines()[4:]
    assert len(rows) == count

    for i, row in enumerate(rows):
        period = 0.05 * 200 ** (i / (count - 1))
        xs, ys = (sways_of(ground, period, damping) for ground in grounds)
        turns = [cmath.rect(1, math.radians(angle)) for angle in range(180)]
        found = [peak_of([x * turn.real + y * turn.imag for x, y in zip(xs, ys)]) for turn in turns]
        peaks = [peak * (2 * math.pi / period) ** 2 / GRAVITY for peak, _ in found]
        angle = peaks.index(max(peaks))

        cells = row.split()
        for cell, peak in zip(cells[1:5], [peaks[0], peaks[90], statistics.median(peaks), max(peaks)]):
            assert math.isclose(float(cell), peak, rel_tol=1e-4), (row, peak)
        assert (int(cells[5]), int(cells[6])) == (angle, found[angle][1]), (row, angle, found[angle])


compare(size=3000, damping=0.03, count=301)
compare(size=60000, damping=0, count=61)
compare_pair(sizes=(2000, 1500), likeness=0, damping=0.05, count=27)
compare_pair(sizes=(2000, 2000), likeness=-0.95, damping=0.02, count=11)
compare_pair(sizes=(60000, 50000), likeness=0.3, damping=0, count=2)
