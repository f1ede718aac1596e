#!/usr/bin/env python3
"""Gives each printed strength to a fine-step model, and compares its ductility with the chosen one.

README.md's table comes from `PROGRAM=tmp/spectra test/yielding.py 100`, which takes 20 minutes.
"""
import math
import os
import random
import statistics
import subprocess
import sys

STEP = 0.01

# For each number of samples a cycle, in percent: README.md's range, and a limit on the median size.
LIMITS = {
    10: (-0.21, 0.2, 0.03),
    20: (-0.07, 0.06, 0.01),
    49: (-0.04, 0.04, 0.003),
    50: (-0.03, 0.03, 0.003),
    99: (-0.03, 0.04, 0.003),
    100: (-0.9, 0.9, 0.04),
    200: (-0.2, 0.3, 0.01),
}


def quake(seed, size, memory):
    """Returns noise that swells and fades, with no offset. With no memory, it's white."""
    rng = random.Random(seed)
    level, ground = 0, []
    for i in range(size):
        level = memory * level + rng.gauss(0, 0.1)
        ground.append(level * math.sin(math.pi * i / size))
    offset = math.fsum(ground) / size
    return [a - offset for a in ground]


def ductility_of(ground, samples_per_cycle, damping, strength):
    """Follows Newton's law by central differences, with 1,000 or more steps a cycle, in radians."""
    parts = math.ceil(1000 / samples_per_cycle)
    dt = 2 * math.pi / samples_per_cycle / parts
    drag = damping * dt
    counts_between_samples = samples_per_cycle < 100
    sway, previous, force, peak = 0, -ground[0] * dt * dt / 2, 0, 0
    for before, after in zip(ground, ground[1:]):
        for part in range(parts):
            load = before + (after - before) * part / parts + force
            previous, sway = sway, (2 * sway - (1 - drag) * previous - load * dt * dt) / (1 + drag)
            force = max(-strength, min(force + sway - previous, strength))
            if counts_between_samples or part == parts - 1:
                peak = max(peak, abs(sway))
    return peak / strength


def printed_strengths(ground, damping, ductility):
    command = [os.environ["PROGRAM"], "curves", "/dev/stdin", "--step", str(STEP)]
    command += ["--damping", str(damping), "--ductility", str(ductility)]
    for samples_per_cycle in LIMITS:
        command += ["-T", str(samples_per_cycle * STEP)]
    table = subprocess.check_output(command, input="".join(f"{a!r}\n" for a in ground), text=True)
    return [float(row.split()[6]) for row in table.splitlines()[3:]]


seeds = int(sys.argv[1]) if len(sys.argv) > 1 else 2
errors = {samples_per_cycle: [] for samples_per_cycle in LIMITS}
for ground in (quake(s, size, memory) for s in range(seeds) for size in (400, 1200) for memory in (0, 0.8)):
    for damping in 0, 0.05, 0.9:
        for chosen in 2, 4, 8:
            strengths = printed_strengths(ground, damping, chosen)
            assert len(strengths) == len(LIMITS)
            for samples_per_cycle, strength in zip(LIMITS, strengths):
                found = ductility_of(ground, samples_per_cycle, damping, strength)
                errors[samples_per_cycle].append(100 * (found / chosen - 1))

for samples_per_cycle, found in errors.items():
    lowest, highest, median = min(found), max(found), statistics.median(map(abs, found))
    print(f"{samples_per_cycle} samples a cycle: {lowest:+.2f}% to {highest:+.2f}%, typically {median:.3f}% off")
    low, high, typical = LIMITS[samples_per_cycle]
    assert low <= lowest and highest <= high and median <= typical
