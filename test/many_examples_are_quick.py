#!/usr/bin/env python3
"""Tests that many examples of a long cell are still quick, where there's the memory for that."""
from shapes import example
from watched import Run

# A sweep in the numbering's order takes 2 GB and 15 s. One at a time, these would take an hour.
with Run(example("ice-ih-80"), "--examples", 5000, "--show", 2) as run:
    run.read_until("Arrangement 2:")
