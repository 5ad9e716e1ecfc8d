# A ring of four molecules, with a fifth hanging from it.
bond a b
bond b c
bond c d
bond d a
bond a e

pin a e    # a donates to e
allow b 1  # b donates exactly one of its two bonds
allow c 1
