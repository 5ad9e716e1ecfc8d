#!/usr/bin/env python3
"""Tests that with no defects allowed, pins that follow from others needn't be written out.

It holds parts of cells that are far too thick to sweep, in several ways. Each has to give the same
counts as with those pins written out, in about as little memory.
"""
import random
import re
from collections import defaultdict

from shapes import block
from watched import finished

rng = random.Random(0)


def reverse(arrow):
    near, far, *shift = arrow
    return (far, near, *(-cells for cells in shift))


def random_arrangement(bonds):
    """Walks loops through a fully bonded cell, so that each oxygen gives two and takes two."""
    unused, arrows = defaultdict(list), []
    for bond in bonds:
        for arrow in (bond, reverse(bond)):
            unused[arrow[0]].append(arrow)
    for at in list(unused):
        while unused[at]:
            arrows.append(unused[at].pop(rng.randrange(len(unused[at]))))
            at = arrows[-1][1]
            unused[at].remove(reverse(arrows[-1]))
    return arrows


def written_out(arrows, pins, allowances):
    """Adds pins until no oxygen needs all of its other bonds' hydrogens, or none of them."""
    pins, own = set(pins), defaultdict(list)
    for arrow in arrows + [reverse(arrow) for arrow in arrows]:
        own[arrow[0]].append(arrow)
    while True:
        size = len(pins)
        for oxygen, outward in own.items():
            kept = sum(arrow in pins for arrow in outward)
            free = [arrow for arrow in outward if arrow not in pins and reverse(arrow) not in pins]
            allowed = allowances.get(oxygen, range(len(outward) - 2, 3))
            more = {count - kept for count in allowed} & set(range(len(free) + 1))
            pins.update(free if more == {len(free)} else map(reverse, free) if more == {0} else [])
        if len(pins) == size:
            return pins


def run(arrows, pins, allowances, line, options, max_bytes):
    """Returns the report, without what says which bonds the file pins, and the peak memory."""
    text = "".join("bond %s %s %d %d %d\n" % arrow for arrow in arrows) + line
    text += "".join("pin %s %s %d %d %d\n" % arrow for arrow in sorted(pins))
    text += "".join(f"allow {oxygen} {kept}\n" for oxygen, (kept,) in allowances.items())
    ran = finished(text.splitlines(keepends=True), *options, max_bytes=max_bytes, seconds=60)
    assert "No arrangement" in ran.output or ran.output.count("  pinned ") == len(pins)
    return re.sub(r"\d+ pinned\)|  pinned|  forced", "", ran.output), ran.peak


def check(title, arrows, pins, allowances={}, line="", options=()):
    print(title, flush=True)
    everything = written_out(arrows, pins, allowances)
    expected, peak = run(arrows, everything, allowances, line, ["-e", 0, *options], 1e9)
    report, _ = run(arrows, pins, allowances, line, ["-e", 1, *options], 2 * peak + 200e6)
    assert report.startswith(expected)
    return report


def held_cell(cells, share):
    """Returns a cell's bonds, shuffled and listed as in one arrangement, and some oxygens."""
    bonds = [(*line.split()[1:3], *map(int, line.split()[3:])) for line in block(cells)]
    arrows = random_arrangement(bonds)
    rng.shuffle(arrows)
    oxygens = sorted({arrow[0] for arrow in arrows})
    return arrows, set(rng.sample(oxygens, int(share * len(oxygens))))


arrows, held = held_cell((5, 4, 3), 0.3)
given = [arrow for arrow in arrows if arrow[0] in held]
check("by the hydrogens that they give", arrows, given)
check("by those that they take", arrows, [arrow for arrow in arrows if arrow[1] in held])
check("with flux", arrows, given, line="flux * -9..9 *\n", options=["--by-flux"])

# A held molecule with a third hydrogen leaves nothing, even where the rest is too thick to sweep.
third = next(reverse(arrow) for arrow in arrows if arrow[1] in held and arrow[0] not in held)
assert "No arrangement" in check("with one pin too many", arrows, given + [third])

# Without the bonds that they take, the held molecules are on the surface, and can keep the rest.
arrows, held = held_cell((4, 4, 3), 0.28)
arrows = [arrow for arrow in arrows if arrow[1] not in held]
ends = [oxygen for arrow in arrows for oxygen in arrow[:2]]
surface = {oxygen for oxygen in ends if ends.count(oxygen) < 4}
allowances = {oxygen: [sum(arrow[0] == oxygen for arrow in arrows)] for oxygen in sorted(surface)}
check("by allowances alone", arrows, [], allowances)
