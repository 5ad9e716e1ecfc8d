#!/usr/bin/env python3
"""Tests that the owner's slab and rod, of 6 cells, take no more memory than they do at 8."""
import zlib
from pathlib import Path

from watched import EXAMPLES, Run

CELL = [line.split() for line in (EXAMPLES / "ice-ih-96.txt").read_text().splitlines()]


def cut(name, axes):
    """Writes the cell without the bonds that wrap along these axes, and returns its path."""
    bonds = [words for words in CELL if words[0] == "bond"]
    kept = [words for words in bonds if not words[3:] or all(words[3 + k] == "0" for k in axes)]
    Path(name).write_text("".join(" ".join(words) + "\n" for words in kept) + "flux 0 0 0\n")
    return name


with Run(cut("rod", [1, 2]), "--defects", 2, "--examples", 0, max_bytes=0.35e9) as run:
    run.finish()
    assert """
defects               arrangements
      0     2277737910331438269836
      1   156755661003061160411444
      2  5319258565110295771358684
  total  5478291964023688370039964
""" in run.output
    assert run.output.count(" 2739145982011844185019982  2739145982011844185019982  0.0000") == 138

# Its examples don't bring the wide sweep back. The checksum is that of a report from such a sweep.
with Run("rod", "--defects", 2, max_bytes=0.6e9) as run:
    run.finish()
    assert zlib.crc32(run.output.encode()) == 3368875794

with Run(cut("slab", [2]), "--defects", 2, "--examples", 0, max_bytes=2e9) as run:
    run.finish()
    assert "total  25407729387985803032\n" in run.output
