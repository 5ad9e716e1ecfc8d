#!/usr/bin/env python3
"""Tests the owner's cells of ice Ic, in which many molecules are held by two pins each.

The checksums are those of her whole reports.
"""
import zlib
from pathlib import Path

from shapes import cubic
from watched import Run


def report_of(lines, *options):
    Path("cell").write_text("".join(lines))
    with Run("cell", *options, max_bytes=0.3e9) as run:
        run.finish(30)
    return run.output


large = cubic(6, lambda at: 2 * at % 5 < 3)
counts = report_of(large, "--examples", 0)
assert "(108 wrapping, 260 pinned)" in counts and "total          2754\n" in counts
assert counts.count("  pinned ") == 260 and zlib.crc32(counts.encode()) == 4227892893

with_examples = report_of(large)
assert with_examples.startswith(counts) and with_examples.count("\nArrangement ") == 3

shown = report_of(cubic(5, lambda at: at % 7 < 4), "--show", 2, "--show", 20000)
assert "total         42811\n" in shown and zlib.crc32(shown.encode()) == 108116740
