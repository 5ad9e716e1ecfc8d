#!/usr/bin/env python3
"""Tests that a slow example comes through a pipe at once, and that its reader can stop the run."""
import signal

from shapes import example
from watched import Run

# Each of these examples is slow, and is too short to fill a buffer.
with Run(example("ice-ih-80"), "--examples", 3) as run:
    run.read_until("Arrangement 1:")
    assert run.output.count("Arrangement") == 1, "the first example waited for the second"
    assert run.output.count("->") + run.output.count("<-") == 160, "it came in part"

    run.process.stdout.close()
    assert run.process.wait(300) in (141, -signal.SIGPIPE)
