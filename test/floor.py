#!/usr/bin/env python3
"""Checks `rank --at-least` as its user would, from the listed scales and each recording's curves."""
import math
import os
import re
import statistics
import subprocess
import sys

DEMO = os.path.join(os.path.dirname(__file__), "..", "demo")
TARGET = os.path.join(DEMO, "target.txt")

# Four of the numbers in a comparison may each be rounded by 0.005%.
ROUNDING = 2e-4

with open(TARGET) as lines:
    GOALS = [tuple(map(float, line.split())) for line in lines if not line.startswith("#")]

subprocess.run([sys.executable, os.path.join(DEMO, "make_quakes.py"), "many", "600", "2000"], check=True)
LIBRARY = [f"many/quake{i}.AT2" for i in range(1, 601)]


def run(*arguments):
    return subprocess.check_output([os.environ["PROGRAM"], *map(str, arguments)], text=True).splitlines()


def rows(lines):
    """Returns a table's rows, without its titles and notes."""
    return [line.split() for line in lines if not line.startswith("#")][1:]


def curve(name, column):
    """`name` is the words that a ranking has for a recording or a pair."""
    files = ["--with" if word == "+" else word for word in name]
    periods = [word for period, _ in GOALS for word in ("-T", period)]
    return [float(row[column]) for row in rows(run("curves", *files, *periods))]


def ratios(selected, curves):
    """Returns the mean at the listed scales over the target, for each period."""
    return {
        period: statistics.fmean(float(row[1]) * peaks[i] for row, peaks in zip(selected, curves)) / level
        for i, (period, level) in enumerate(GOALS)
    }


def check(options, column, fraction):
    """Returns whether the floor was met."""
    plain = run("rank", *LIBRARY, "--target", TARGET, *options)
    lifted = run("rank", *LIBRARY, "--target", TARGET, *options, "--at-least", fraction)
    note = lifted.pop(1)
    curves = [curve(row[4:], column) for row in rows(plain)]
    needed = max(1, fraction / min(ratios(rows(plain), curves).values()))

    if needed * max(float(row[1]) for row in rows(plain)) > 4:
        assert note == f"# at least {fraction} of the target: not met" and lifted == plain, note
        return False

    found = re.fullmatch(rf"# at least {fraction} of the target: met, scales times (\S+), lowest at (\S+) s", note)
    assert found and math.isclose(float(found[1]), needed, rel_tol=ROUNDING), (note, needed)
    means = ratios(rows(lifted), curves)
    assert min(means.values()) >= fraction * (1 - ROUNDING), (note, means)
    assert float(found[2]) == min(means, key=means.get), (note, means)

    # Nothing but the selected scales has changed.
    assert len(lifted) == len(plain)
    assert [line for line in lifted if line[0] == "#"] == [line for line in plain if line[0] == "#"]
    for before, after in zip(rows(plain), rows(lifted)):
        assert before[0] == after[0] and before[2:] == after[2:], (before, after)
        assert math.isclose(float(after[1]), float(before[1]) * float(found[1]), rel_tol=ROUNDING), after
        assert float(after[1]) <= 4, after
    return True


for options, column in [
    (["--top", 11], 1),
    (["--top", 11, "--pairs", "rotd50"], 3),
    (["--top", 11, "--pairs", "rotd100"], 4),
    ([], 1),
]:
    outcomes = {check(options, column, fraction) for fraction in (0.5, 0.9, 1, 2)}
    assert outcomes == {True, False}, options
