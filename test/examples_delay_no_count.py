#!/usr/bin/env python3
"""Tests that many examples of a long cell delay no count, and stay within memory."""
import time

from shapes import example
from watched import Run, finished

CELL = example("ice-ih-96")
TOTAL = 1668953259766052586

started = time.monotonic()
counts = finished(CELL, "--examples", 0).output
assert f"total  {TOTAL}\n" in counts

# The counts alone take about a second, so this is a few, at this machine's speed.
a_few_seconds = 3 + 4 * (time.monotonic() - started)

with Run(CELL, "--examples", 1000) as run:
    run.read_until(counts, a_few_seconds)
    run.read_until("Arrangement 1:")

refusal = finished(
    CELL, "--examples", 1000, "--show", TOTAL + 1, seconds=a_few_seconds, exit_code=2,
)
assert refusal.output == "" and str(TOTAL) in refusal.errors()
