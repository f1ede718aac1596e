#!/usr/bin/env python3
"""Writes the heavy jobs that spectra is timed on, which take 2 GB: make_load.py FOLDER"""
import multiprocessing
import os
import random
import sys

from make_quakes import STEP, quake, write


def write_columns(path, ground, line):
    with open(path, "w") as out:
        out.write("# time_s acceleration_g\n")
        out.writelines(line.format(i * STEP, a) for i, a in enumerate(ground))


def write_library_file(number):
    rng = random.Random(-number)
    samples = rng.randint(4000, 20000) if number % 50 != 1 else rng.randint(20000, 60000)
    path = f"library/{number:05}"
    if number % 10 != 0:
        write(path + ".AT2", quake(number, samples))
    else:
        line = rng.choice(["{:.3f} {:.7e}\n", "{:.4f},{:.6f}\n", "{:g}\t{:.6g}\n", "{:10.4f}{:15.7E}\r\n"])
        write_columns(path + ".txt", quake(number, samples), line)


if __name__ == "__main__":
    if len(sys.argv) != 2:
        sys.exit(__doc__)

    for folder in "curves", "library":
        os.makedirs(os.path.join(sys.argv[1], folder), exist_ok=True)
    os.chdir(sys.argv[1])

    with open("target.txt", "w") as target:
        for period in (0.05 * 200 ** (i / 99) for i in range(100)):
            print(f"{period:.5g} {min(0.32 + 4 * period, 0.8, 0.48 / period, 1.92 / period**2):.5g}", file=target)

    for i in range(20):
        write(f"curves/{i:02}.AT2", quake(20000 + i, 8000 + 52000 * i // 19))

    with multiprocessing.get_context("fork").Pool() as pool:
        pool.map(write_library_file, range(10000), 20)
