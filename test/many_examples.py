#!/usr/bin/env python3
"""Tests that many examples of a long cell delay no count, and stay within memory."""
import os
import subprocess
import time

from watched import EXAMPLES, Run

CELL = EXAMPLES / "ice-ih-96.txt"
TOTAL = 1668953259766052586

started = time.monotonic()
counts = subprocess.check_output([os.environ["PROGRAM"], CELL, "--examples", "0"], text=True)
assert f"total  {TOTAL}\n" in counts

# The counts alone take about a second, so this is a few, at this machine's speed.
a_few_seconds = 3 + 4 * (time.monotonic() - started)

with Run(CELL, "--examples", 1000) as run:
    run.read_until(counts, a_few_seconds)
    run.read_until("Arrangement 1:")

refusal = subprocess.run(
    [os.environ["PROGRAM"], CELL, "--examples", "1000", "--show", str(TOTAL + 1)],
    text=True, capture_output=True, timeout=a_few_seconds,
)
assert (refusal.returncode, refusal.stdout) == (2, "") and str(TOTAL) in refusal.stderr
