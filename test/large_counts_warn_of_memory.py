#!/usr/bin/env python3
"""Tests that the owner's two networks with very large counts warn of their memory."""
from concurrent.futures import ThreadPoolExecutor

from shapes import block, tube
from watched import finished

# These take 2.0 GB and 2.8 GB, most of it for counts past 64 bits.
with ThreadPoolExecutor() as pool:
    of_tube = pool.submit(finished, tube(80), "--defects", 400, "--examples", 0)
    of_cell = pool.submit(finished, block((2, 2, 10)), "--examples", 0)

assert 1 in of_tube.result().warnings(), "the tube gave no warning"
assert 2 in of_cell.result().warnings(), "the cell gave no second warning"
