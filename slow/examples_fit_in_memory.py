#!/usr/bin/env python3
"""Tests that asking for examples keeps a run within 3 GB, or four times what its counts need.

It draws blocks of ice Ih, defect allowances, flux lines and ways to ask, and measures the built
program. That takes some minutes and up to 10 GB, so run it by hand, as
`PROGRAM=out/ice slow/examples_fit_in_memory.py [SEED]`.
"""
import itertools
import math
import random
import sys
import time
from pathlib import Path

sys.path.insert(0, str(Path(__file__).resolve().parent.parent / "test"))
from shapes import block, chain
from watched import ABOUT_3_GB, Run, finished


def check(title, lines, options, asking):
    counts = finished(lines, *options, "--examples", 0, max_bytes=math.inf, seconds=900).peak
    print(f"{title}, {len(lines)} lines, {options}, {asking[:2]}", flush=True)
    with Run(lines, *options, *asking, max_bytes=max(ABOUT_3_GB, 4.2 * counts)) as run:
        run.read_until("Arrangement 1:", 900)
    seconds = time.monotonic() - run.started
    print(f"  {run.peak / 1e9:.2f} GB in {seconds:.0f} s; counts alone {counts / 1e9:.2f} GB")


def draw_asking():
    return rng.choice([["--examples", 10 ** rng.randint(2, 9)], ["--show", 1] * 500])


rng = random.Random(sys.argv[1] if len(sys.argv) > 1 else "")
SHAPES = [(6, 1, 2), (5, 1, 2), (4, 1, 2), (2, 2, 2)]
for cells, has_chain in itertools.product(SHAPES, [0, 1]):
    lines = block(cells)
    rng.shuffle(lines)

    # A chain after the block takes all of the block's counts past 64 bits.
    lines += chain(has_chain * rng.randint(64, 100))
    check(cells, lines, ["--defects", str(rng.randint(0, 2 - has_chain))], draw_asking())

for cells, has_line in itertools.product(SHAPES, [0, 1]):
    lines = block(cells)
    rng.shuffle(lines)
    flux = "flux %s %s %s\n" % tuple(rng.choices(["0", "0", "-2..2", "*"], k=3)) * has_line
    options = ["--by-flux"] if not has_line or rng.random() < 0.5 else []
    check(f"{cells} {flux}".strip(), lines + [flux], options, draw_asking())
