#!/usr/bin/env python3
"""Tests that a slab or a rod of ice Ih that's 4 to 7 cells long costs about no more than one of 8.

It goes by memory, which follows a sweep's time, and doesn't depend on how busy the machine is.
"""
import random
from pathlib import Path

from shapes import block
from watched import Run

SLAB, ROD = (True, True, False), (True, False, False)
rng = random.Random(0)


def peak_of(length, wraps, line, defects, max_bytes):
    lines = block((length, 1, 2), wraps)
    rng.shuffle(lines)
    Path("block").write_text("".join(lines) + line)
    print(length, wraps, line.strip(), defects, flush=True)
    with Run("block", "--defects", defects, "--examples", 0, max_bytes=max_bytes) as run:
        run.finish()
    return run.peak


for wraps, line, defects in [
    (ROD, "flux 0 0 0\n", 0),
    (ROD, "flux 0 0 0\n", 1),
    (ROD, "flux -1..1 * *\n", 2),
    (ROD, "", 3),
    (SLAB, "flux 0 0 0\n", 0),
    (SLAB, "flux 0 * *\n", 1),
    (SLAB, "", 2),
]:
    longer = peak_of(8, wraps, line, defects, 2e9)
    for length in range(4, 8):
        peak_of(length, wraps, line, defects, 1.25 * longer + 20e6)
