#!/usr/bin/env python3
"""Tests that the owner's two networks with very large counts warn of their memory."""
from concurrent.futures import ThreadPoolExecutor
from pathlib import Path

from shapes import block, tube
from watched import Run


def warnings_for(name, lines, *options):
    Path(name).write_text("".join(lines))
    with Run(name, *options, "--examples", 0) as run:
        run.finish()
        return run.warnings()


# These take 2.0 GB and 2.8 GB, most of it for counts past 64 bits.
with ThreadPoolExecutor() as pool:
    of_tube = pool.submit(warnings_for, "tube", tube(80), "--defects", 400)
    of_cell = pool.submit(warnings_for, "cell", block((2, 2, 10)))

assert 1 in of_tube.result(), "the tube gave no warning"
assert 2 in of_cell.result(), "the cell gave no second warning"
