#!/usr/bin/env python3
"""Tests flux lines and --by-flux on cells of a real size, with the built program, $PROGRAM."""
import re

from watched import EXAMPLES, Run, run_to_end, with_line

# The owner's figures for the 64-molecule cell.
TOTAL, UNPOLARIZED = 1631289944754, 103854139716


def report_of(*arguments):
    """Returns the parts of a report that fits in 4 GB, each as its lines."""
    with Run(*arguments, max_bytes=4e9) as run:
        run.read_until("Arrangement 1:")
        output = run.output + run.process.stdout.read().decode()
        assert run.process.wait() == 0
    return [part.splitlines() for part in output.split("\n\n")]


def flux_in(example):
    """Adds up an example's arrows, and checks that its heading agrees."""
    flux = [0, 0, 0]
    for arrow, shift in re.findall(r"(->|<-)\w+\[(.*?)\]", " ".join(example[1:])):
        for axis, cells in enumerate(shift.split(",")):
            flux[axis] += int(cells) if arrow == "->" else -int(cells)
    assert example[0].endswith(", flux %d %d %d" % tuple(flux)), example[0]
    return tuple(flux)


# Reversing every bond keeps a flux of 0 0 0, so each bond splits those arrangements evenly.
_, totals, bonds, *shown = report_of(with_line("ice-ih-64.txt", "flux 0 0 0"))
assert totals[-1].split() == ["total", str(UNPOLARIZED)]
assert [row.split()[1:3] for row in bonds[1:]] == [[str(UNPOLARIZED // 2)] * 2] * 128
assert [flux_in(example) for example in shown] == [(0, 0, 0)] * 3

_, _, table, _, *shown = report_of(EXAMPLES / "ice-ih-64.txt", "--by-flux")
counts = {tuple(map(int, row.split()[1:4])): int(row.split()[4]) for row in table[1:]}
assert list(counts) == sorted(counts) and len(counts) == len(table) - 1
assert counts[0, 0, 0] == UNPOLARIZED and sum(counts.values()) == TOTAL
assert len(shown) == 3 and all(flux_in(example) != (0, 0, 0) for example in shown)

_, totals, *_ = report_of(with_line("ice-ih-64.txt", "flux 3..6 * -2"))
fitting = sum(count for (x, _, z), count in counts.items() if 3 <= x <= 6 and z == -2)
assert totals[-1].split() == ["total", str(fitting)]

refusal = run_to_end(with_line("ice-ih-48.txt", "flux 0 0 0"), "--show", "187799973")
assert (refusal.returncode, refusal.stdout) == (2, "") and "187799972" in refusal.stderr
