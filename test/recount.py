#!/usr/bin/env python3
"""Compares the built program, $PROGRAM, with an independent count of networks of a real size.

The count shares neither code nor method with the program. It reads the file itself, and has no
sweep: it starts with a block for each oxygen, and joins blocks in pairs until one is left.
"""
import itertools
import os
import random
import subprocess
from collections import defaultdict
from pathlib import Path

EXAMPLES = Path(__file__).resolve().parent.parent / "examples"


def read(text):
    """Returns the bonds as (first, second, shift), the pinned ends (0 or 1) and the allowances."""
    lines = [line.split("#")[0].split() for line in text.splitlines()]

    def spelled(keyword):
        return [
            (words[1], words[2], tuple(map(int, words[3:])) or (0, 0, 0))
            for words in lines if words[:1] == [keyword]
        ]

    bonds, pins = spelled("bond"), {}
    for near, far, shift in spelled("pin"):
        if (near, far, shift) in bonds:
            pins[bonds.index((near, far, shift))] = 0
        else:
            pins[bonds.index((far, near, tuple(-cells for cells in shift)))] = 1

    allowances = {words[1]: set(map(int, words[2:])) for words in lines if words[:1] == ["allow"]}
    return bonds, pins, allowances


def size(bits):
    return bin(bits).count("1")


def merge_order(loose):
    """Chooses the pairs to join, given each block's loose bonds. This only affects the speed."""
    def attempt(seed):
        rng, blocks, pairs, cost = random.Random(seed), dict(loose), [], 0
        while len(blocks) > 1:
            # A thin network does best if just one block grows.
            growing = list(blocks)[:1] if seed % 2 == 0 else blocks
            touching = [
                (size(blocks[a] ^ blocks[b]) + 5 * rng.random(), a, b)
                for a in growing for b in blocks if a < b and blocks[a] & blocks[b]
            ]
            a, b = min(touching)[1:] if touching else list(blocks)[:2]
            cost += 2 ** size(blocks[a] | blocks[b])
            blocks[a] ^= blocks.pop(b)
            pairs.append((a, b))
        return cost, pairs

    best = attempt(0)
    for seed in range(1, 80):
        if best[0] > 2 ** 22:
            best = min(best, attempt(seed))
    return best[1]


def count(bonds, pins, allowances, max_defects):
    """Returns the number of arrangements with no defects, with one, and so on.

    A block is the set of bonds that leave it, and a table from their directions to its counts. A
    set is a bit for each bond. Counts are digits of one number, so a product adds the defects.
    """
    digit = len(bonds) + 1
    within_allowance = (1 << digit * (max_defects + 1)) - 1

    loose, tables = {}, {}
    for oxygen in sorted({name for bond in bonds for name in bond[:2]}):
        own = [at for at, bond in enumerate(bonds) if oxygen in bond[:2]]
        dangling = 4 - sum(bonds[at][:2].count(oxygen) for at in own)
        allowed = allowances.get(oxygen, range(2 - dangling, 3))
        free = [at for at in own if bonds[at][0] != bonds[at][1] and at not in pins]
        loose[oxygen] = sum(1 << at for at in free)
        tables[oxygen] = defaultdict(int)
        for ends in itertools.product(*([pins[at]] if at in pins else [0, 1] for at in own)):
            kept = sum(bonds[at][end] == oxygen for at, end in zip(own, ends))
            directions = sum(end << at for at, end in zip(own, ends)) & loose[oxygen]
            tables[oxygen][directions] += 1 if kept in allowed else 1 << digit

    for a, b in merge_order(loose):
        shared = loose[a] & loose[b]
        matching, joined = defaultdict(list), defaultdict(int)
        for directions, counts in tables.pop(b).items():
            matching[directions & shared].append((directions, counts))
        for directions, counts in tables[a].items():
            for others, more in matching[directions & shared]:
                product = counts * more & within_allowance
                if product:
                    joined[directions ^ others] += product
        loose[a], tables[a] = loose[a] ^ loose.pop(b), joined

    (table,) = tables.values()
    return [table[0] >> digit * defects & (1 << digit) - 1 for defects in range(max_defects + 1)]


def compare(title, text, max_defects, checked_bonds, min_defects=0):
    """Compares the totals, and the two counts of the bonds at these positions."""
    defects = f"{min_defects}..{max_defects}" if min_defects else str(max_defects)
    report = subprocess.run(
        [os.environ["PROGRAM"], "-", "--defects", defects],
        input=text, text=True, stdout=subprocess.PIPE, check=True,
    ).stdout
    parts = [[row.split() for row in part.splitlines()[1:]] for part in report.split("\n\n")]
    totals, table = parts[1:3]

    bonds, pins, allowances = read(text)
    expected = count(bonds, pins, allowances, max_defects)[min_defects:]
    print(title, expected)
    assert [int(row[1]) for row in totals] == expected + [sum(expected)], (title, totals)
    for at in checked_bonds:
        assert at not in pins
        first = sum(count(bonds, {**pins, at: 0}, allowances, max_defects)[min_defects:])
        assert table[at][1:3] == [str(first), str(sum(expected) - first)], (title, table[at], first)


def pins_for(lines):
    """Pins the bonds on these lines, each the other way from the one before."""
    text = ""
    for turn, line in enumerate(lines):
        _, first, second, *shift = line.split()
        if turn % 2 == 1:
            first, second, shift = second, first, [str(-int(cells)) for cells in shift]
        text += " ".join(["pin", first, second, *shift]) + "\n"
    return text


cell = (EXAMPLES / "ice-ih-64.txt").read_text()
compare("Ice Ih", cell, 0, [])

lines = [line for line in cell.splitlines() if line.startswith("bond")]
compare("Ice Ih with pins", cell + pins_for(lines[::7]), 2, [127])

# Without the bonds that wrap along the first axis, the cell is a slab with two surfaces.
lines = [line for line in lines if line.split()[3:4] in ([], ["0"])]
slab = "\n".join(lines) + "\nallow O1 1\nallow O2 0 3\nallow O48 2\n"
compare("A slab", slab + pins_for(lines[::13]), 3, [50])
compare("A slab with a range", slab + pins_for(lines[::13]), 2, [50], min_defects=2)

# This is swept in another order than the one that numbers its arrangements.
compare("A long cell", (EXAMPLES / "ice-ih-80.txt").read_text(), 0, [])

# This has counts past 64 bits.
lines = [f"bond {at} {at // 4 * 4 + (at + 1) % 4} {at % 4 // 3} 0 0" for at in range(120)]
lines += [f"bond {at} {at + 4}" for at in range(116)]
tube = "\n".join(lines) + "\n" + pins_for(lines[::40])
compare("A tube", tube, 6, [150])
compare("A tube with a range", tube, 6, [150], min_defects=3)
