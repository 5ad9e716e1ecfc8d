#!/usr/bin/env python3
"""Tests the owner's cells of ice Ic, in which many molecules are held by two pins each.

The checksums are those of her whole reports.
"""
import zlib

from shapes import cubic
from watched import finished


def quick_report(lines, *options):
    return finished(lines, *options, max_bytes=0.3e9, seconds=30).output


large = cubic(6, lambda at: 2 * at % 5 < 3)
counts = quick_report(large, "--examples", 0)
assert "(108 wrapping, 260 pinned)" in counts and "total          2754\n" in counts
assert counts.count("  pinned ") == 260 and zlib.crc32(counts.encode()) == 4227892893

with_examples = quick_report(large)
assert with_examples.startswith(counts) and with_examples.count("\nArrangement ") == 3

shown = quick_report(cubic(5, lambda at: at % 7 < 4), "--show", 2, "--show", 20000)
assert "total         42811\n" in shown and zlib.crc32(shown.encode()) == 108116740
