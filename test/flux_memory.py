#!/usr/bin/env python3
"""Tests that runs with flux warn of their memory, and that their examples stay within it."""
from pathlib import Path

from watched import EXAMPLES, Run, run_to_end, with_line

# Each of these needs 1.4 GB for its flux, and less than 0.1 GB without.
chain = "".join(f"bond {at} {at + 1} {1 << at % 23} 0 0\n" for at in range(46))
Path("chain").write_text(chain + "flux 0 0 0\n")
for arguments in [["chain"], [EXAMPLES / "ice-ih-96.txt", "--by-flux"]]:
    assert "need over 1 GB of memory" in run_to_end(*arguments, "--examples", "0").stderr

# The sweep that would make these examples quick fits in 3 GB only without the flux line.
with Run(with_line("ice-ih-80.txt", "flux 0 0 0"), "--examples", 100) as run:
    run.read_until("Arrangement 1: 0 defects, flux 0 0 0")
