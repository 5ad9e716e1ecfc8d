#!/usr/bin/env python3
"""Tests flux lines and --by-flux on cells of a real size, with the built program, $PROGRAM."""
import re

from shapes import UNPOLARIZED, example
from watched import finished

CELL = example("ice-ih-64")

# The owner's figures for the 64-molecule cell.
TOTAL, WITH_NO_FLUX = 1631289944754, 103854139716


def report_parts(lines, *options):
    """Returns the parts of a report that fits in 4 GB and has examples, each as its lines."""
    output = finished(lines, *options, max_bytes=4e9).output
    assert "Arrangement 1:" in output
    return [part.splitlines() for part in output.split("\n\n")]


def flux_in(part):
    """Adds up an example's arrows, and checks that its heading agrees."""
    flux = [0, 0, 0]
    for arrow, shift in re.findall(r"(->|<-)\w+\[(.*?)\]", " ".join(part[1:])):
        for axis, cells in enumerate(shift.split(",")):
            flux[axis] += int(cells) if arrow == "->" else -int(cells)
    assert part[0].endswith(", flux %d %d %d" % tuple(flux)), part[0]
    return tuple(flux)


# Reversing every bond keeps a flux of 0 0 0, so each bond splits those arrangements evenly.
_, totals, bonds, *shown = report_parts(CELL + UNPOLARIZED)
assert totals[-1].split() == ["total", str(WITH_NO_FLUX)]
assert [row.split()[1:3] for row in bonds[1:]] == [[str(WITH_NO_FLUX // 2)] * 2] * 128
assert [flux_in(part) for part in shown] == [(0, 0, 0)] * 3

_, _, table, _, *shown = report_parts(CELL, "--by-flux")
counts = {tuple(map(int, row.split()[1:4])): int(row.split()[4]) for row in table[1:]}
assert list(counts) == sorted(counts) and len(counts) == len(table) - 1
assert counts[0, 0, 0] == WITH_NO_FLUX and sum(counts.values()) == TOTAL
assert len(shown) == 3 and all(flux_in(part) != (0, 0, 0) for part in shown)

_, totals, *_ = report_parts(CELL + ["flux 3..6 * -2\n"])
fitting = sum(count for (x, _, z), count in counts.items() if 3 <= x <= 6 and z == -2)
assert totals[-1].split() == ["total", str(fitting)]

refusal = finished(example("ice-ih-48") + UNPOLARIZED, "--show", 187799973, exit_code=2)
assert refusal.output == "" and "187799972" in refusal.errors()
