#!/usr/bin/env python3
"""Tests that the owner's two networks with very large counts warn of their memory."""
from concurrent.futures import ThreadPoolExecutor
from pathlib import Path

from shapes import block, tube
from watched import run_to_end

Path("tube").write_text("".join(tube(80)))
Path("cell").write_text("".join(block((2, 2, 10))))

# These take 2.0 GB and 2.8 GB, most of it for counts past 64 bits.
with ThreadPoolExecutor() as pool:
    of_tube = pool.submit(run_to_end, "tube", "--defects", "400", "--examples", "0")
    of_cell = pool.submit(run_to_end, "cell", "--examples", "0")

assert "need over 1 GB of memory" in of_tube.result().stderr, "the tube gave no warning"
assert "need over 2 GB of memory" in of_cell.result().stderr, "the cell gave no second warning"
assert of_tube.result().returncode == of_cell.result().returncode == 0
