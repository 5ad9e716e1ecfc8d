# The pentagonal dodecahedron: a cage of 20 molecules, each with three bonds.
bond a1 a2
bond a2 a3
bond a3 a4
bond a4 a5
bond a5 a1
bond a1 b1
bond a2 b2
bond a3 b3
bond a4 b4
bond a5 b5
bond b1 c1
bond b2 c2
bond b3 c3
bond b4 c4
bond b5 c5
bond c1 b2
bond c2 b3
bond c3 b4
bond c4 b5
bond c5 b1
bond c1 d1
bond c2 d2
bond c3 d3
bond c4 d4
bond c5 d5
bond d1 d2
bond d2 d3
bond d3 d4
bond d4 d5
bond d5 d1
