"""Writes the lines of networks."""
import itertools

# The bonds of the orthorhombic cell, as two of its 8 oxygens and the second one's shift.
CELL = [
    (0, 1, 0, 0, 0), (0, 5, 0, 0, -1), (0, 7, -1, 0, -1), (0, 7, 0, 0, -1),
    (1, 4, 0, 0, 0), (1, 6, -1, 0, 0), (1, 6, 0, 0, 0), (2, 3, 0, 0, 0),
    (2, 5, 0, 0, -1), (2, 5, 1, 0, -1), (2, 7, 0, 1, -1), (3, 4, 0, 0, 0),
    (3, 4, 1, 0, 0), (3, 6, 0, 1, 0), (4, 5, 0, 0, 0), (6, 7, 0, 0, 0),
]


def block(cells, wraps=(True, True, True)):
    """Ice Ih with this many cells along each axis, which wraps along the axes that say so."""
    lines = []
    for start in itertools.product(*map(range, cells)):
        for first, second, *step in CELL:
            shift, end = zip(*map(divmod, map(sum, zip(start, step)), cells))
            if all(wraps[axis] or not shift[axis] for axis in range(3)):
                words = (*start, first, *end, second, *shift)
                lines.append("bond %d.%d.%d.%d %d.%d.%d.%d %d %d %d\n" % words)
    return lines
