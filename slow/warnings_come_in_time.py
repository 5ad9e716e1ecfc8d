#!/usr/bin/env python3
"""Tests that a run warns by the time that it holds about 1 GB, and each time that doubles.

Each case puts its memory in another part of the run, and `Run` compares the warnings with the real
memory as it goes. That takes some minutes, so run it by hand, as
`PROGRAM=out/ice slow/warnings_come_in_time.py`.
"""
import sys
from pathlib import Path

sys.path.insert(0, str(Path(__file__).resolve().parent.parent / "test"))
from shapes import SLAB, UNPOLARIZED, block, chain, tube
from watched import finished

for title, lines, options in [
    ("counts of hundreds of digits", tube(80), "-d 400 -e 0"),
    ("counts of a few words", block((2, 2, 10)), "-e 0"),
    ("counts that fit in 64 bits", block((4, 1, 2)), "-d 2"),
    ("the bonds' counts", chain(800) + block((3, 2, 2), SLAB), "-d 3 -e 0"),
    ("slow examples", block((8, 1, 2), SLAB), "-d 4 -e 2"),
    ("slow examples with large counts", block((10, 1, 2)) + chain(300), "-e 1"),
    ("a flux line", block((8, 1, 2), SLAB) + UNPOLARIZED, "-d 2 -e 0"),
    ("a flux line with large counts", block((4, 1, 2)) + chain(600) + UNPOLARIZED, "-e 0"),
    ("a flux line with very many fluxes", chain(48, lambda at: 1 << at % 24) + UNPOLARIZED, "-e 0"),
    ("the flux table", block((6, 1, 2), SLAB), "-d 1 --by-flux -e 0"),
    ("the flux table with large counts", block((3, 1, 2)) + chain(400), "-d 2 --by-flux -e 0"),
    ("the flux table's rows", chain(22, lambda at: 1 << at), "--by-flux -e 0"),
]:
    print(title, flush=True)
    run = finished(lines, *options.split(), max_bytes=4e9, seconds=900)
    assert run.warnings(), f"this case only took {run.peak / 1e9:.2f} GB"
    assert max(run.warnings()) <= 1.2 * run.peak / 1e9, "it warned of more than it took"
    print(f"  {run.peak / 1e9:.2f} GB")
