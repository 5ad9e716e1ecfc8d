# The cubic unit cell of ice Ic: 8 molecules, periodic along all three axes.
bond O1 O5
bond O1 O6 0 -1 -1
bond O1 O7 -1 0 -1
bond O1 O8 -1 -1 0
bond O2 O5
bond O2 O6
bond O2 O7 -1 0 0
bond O2 O8 -1 0 0
bond O3 O5
bond O3 O6 0 -1 0
bond O3 O7
bond O3 O8 0 -1 0
bond O4 O5
bond O4 O6 0 0 -1
bond O4 O7 0 0 -1
bond O4 O8
