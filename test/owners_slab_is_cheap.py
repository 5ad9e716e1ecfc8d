#!/usr/bin/env python3
"""Tests that the owner's slab and rod, of 6 cells, take no more memory than they do at 8."""
import zlib

from shapes import ROD, SLAB, UNPOLARIZED, example
from watched import finished


def cut(wraps):
    """The unpolarized cell, with just the bonds that wrap along no other axes than these."""
    def is_kept(words):
        shift = words[3:] or ["0"] * 3
        return words[0] == "bond" and all(wraps[axis] or shift[axis] == "0" for axis in range(3))

    return [line for line in example("ice-ih-96") if is_kept(line.split())] + UNPOLARIZED


counts = finished(cut(ROD), "--defects", 2, "--examples", 0, max_bytes=0.35e9).output
assert """
defects               arrangements
      0     2277737910331438269836
      1   156755661003061160411444
      2  5319258565110295771358684
  total  5478291964023688370039964
""" in counts
assert counts.count(" 2739145982011844185019982  2739145982011844185019982  0.0000") == 138

# Its examples don't bring the wide sweep back. The checksum is that of a report from such a sweep.
with_examples = finished(cut(ROD), "--defects", 2, max_bytes=0.6e9).output
assert zlib.crc32(with_examples.encode()) == 3368875794

counts = finished(cut(SLAB), "--defects", 2, "--examples", 0, max_bytes=2e9).output
assert "total  25407729387985803032\n" in counts
