#!/usr/bin/env python3
"""Tests that runs with flux warn of their memory, and that their examples stay within it."""
from shapes import UNPOLARIZED, chain, example
from watched import Run, finished

# Each of these needs 1.4 GB for its flux, and less than 0.1 GB without.
assert 1 in finished(chain(46, lambda at: 1 << at % 23) + UNPOLARIZED, "--examples", 0).warnings()
assert 1 in finished(example("ice-ih-96"), "--by-flux", "--examples", 0).warnings()

# The sweep that would make these examples quick fits in 3 GB only without the flux line.
with Run(example("ice-ih-80") + UNPOLARIZED, "--examples", 100) as run:
    run.read_until("Arrangement 1: 0 defects, flux 0 0 0")
