"""Writes the lines of networks."""
import itertools
from pathlib import Path

EXAMPLES = Path(__file__).resolve().parent.parent / "examples"

# The axes that a block wraps along, if it isn't all three.
SLAB, ROD = (True, True, False), (True, False, False)

UNPOLARIZED = ["flux 0 0 0\n"]

# The bonds of the orthorhombic cell, as two of its 8 oxygens and the second one's shift.
CELL = [
    (0, 1, 0, 0, 0), (0, 5, 0, 0, -1), (0, 7, -1, 0, -1), (0, 7, 0, 0, -1),
    (1, 4, 0, 0, 0), (1, 6, -1, 0, 0), (1, 6, 0, 0, 0), (2, 3, 0, 0, 0),
    (2, 5, 0, 0, -1), (2, 5, 1, 0, -1), (2, 7, 0, 1, -1), (3, 4, 0, 0, 0),
    (3, 4, 1, 0, 0), (3, 6, 0, 1, 0), (4, 5, 0, 0, 0), (6, 7, 0, 0, 0),
]


def example(name):
    """A network from examples/."""
    return (EXAMPLES / f"{name}.txt").read_text().splitlines(keepends=True)


def block(cells, wraps=(True, True, True)):
    """Ice Ih with this many cells along each axis, which wraps along the axes that say so."""
    lines = []
    for start in itertools.product(*map(range, cells)):
        for first, second, *step in CELL:
            shift, end = zip(*map(divmod, map(sum, zip(start, step)), cells))
            if all(wraps[axis] or not shift[axis] for axis in range(3)):
                words = (*start, first, *end, second, *shift)
                lines.append("bond %d.%d.%d.%d %d.%d.%d.%d %d %d %d\n" % words)
    return lines


def cubic(size, is_held):
    """Ice Ic with `size` primitive cells along each axis. In each cell that `is_held`, one of the
    two molecules has pins for its own two hydrogens."""
    bonds, pins = [], []
    for at in range(size ** 3):
        for axis, step in enumerate([1, size, size * size, 0]):
            wraps = step and at // step % size == size - 1
            bond = f"a{at} b{at + step - size * step * wraps}"
            if wraps:
                bond += " %d %d %d" % tuple(other == axis for other in range(3))
            bonds.append(f"bond {bond}\n")
            if is_held(at) and axis < 2:
                pins.append(f"pin {bond}\n")
    return bonds + pins


def tube(rings):
    """A pentagonal tube."""
    lines = [f"bond {at} {at // 5 * 5 + (at + 1) % 5}\n" for at in range(5 * rings)]
    return lines + [f"bond {at} {at + 5}\n" for at in range(5 * rings - 5)]


def chain(size, shift=lambda at: 0):
    """A chain of this many bonds. Each is free, so it doubles the counts of any other piece."""
    return [f"bond c{at} c{at + 1} {shift(at)} 0 0\n" for at in range(size)]
