#!/usr/bin/env python3
"""Tests that a slab or a rod of ice Ih that's 4 to 7 cells long costs about no more than one of 8.

It goes by memory, which follows a sweep's time, and doesn't depend on how busy the machine is.
"""
import random
from concurrent.futures import ThreadPoolExecutor

from shapes import ROD, SLAB, block
from watched import finished


def peak_of(length, wraps, line, defects, max_bytes):
    name = f"{length} cells, {wraps}, {line!r}, {defects} defects"
    lines = block((length, 1, 2), wraps)
    random.Random(name).shuffle(lines)
    print(name, flush=True)
    return finished(lines + [line], "--defects", defects, "--examples", 0, max_bytes=max_bytes).peak


def check(kind):
    longer = peak_of(8, *kind, 2e9)
    for length in range(4, 8):
        peak_of(length, *kind, 1.25 * longer + 20e6)


with ThreadPoolExecutor(3) as pool:
    list(pool.map(check, [
        (SLAB, "flux 0 * *\n", 1),
        (SLAB, "flux 0 0 0\n", 0),
        (SLAB, "", 2),
        (ROD, "flux 0 0 0\n", 0),
        (ROD, "flux 0 0 0\n", 1),
        (ROD, "flux -1..1 * *\n", 2),
        (ROD, "", 3),
    ]))
