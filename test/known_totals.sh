#!/bin/sh
# Checks that the built program, $PROGRAM, gives the known totals for networks of a real size. It
# runs in an empty folder.
set -eu
examples=$(dirname "$0")/../examples

# Checks the total in the file out.
expect_total() {
  total=$(awk '$1 == "total" { print $2 }' out)
  [ "$total" = "$1" ] || { echo "expected a total of $1, but got $total"; exit 1; }
}

"$PROGRAM" "$examples/dodecahedron.txt" > out
expect_total 3600000

# The owner's figures for one bond, with up to one defect and with exactly one.
{ cat "$examples/dodecahedron.txt"; echo 'pin a1 a2'; } > pinned
"$PROGRAM" pinned --defects 1 > out
grep -q '^a3--a4 .* +0.0899$' out
"$PROGRAM" pinned --defects 1..1 > out
grep -q '^a3--a4 .* +0.0808$' out

"$PROGRAM" "$examples/ice-ic-8.txt" > out
expect_total 90

# Square ice on an 8 by 8 torus (OEIS A054759).
awk 'BEGIN {
  for (x = 0; x < 8; x++) for (y = 0; y < 8; y++) {
    print "bond", x "." y, (x + 1) % 8 "." y, (x == 7), 0, 0
    print "bond", x "." y, x "." (y + 1) % 8, 0, (y == 7), 0
  }
}' > torus
"$PROGRAM" torus > out
expect_total 2901094068042

# recount.py confirms this total. It can't depend on the order of the lines, and reversing
# every bond of an arrangement gives another, so each of the 128 bonds has to split it evenly.
"$PROGRAM" "$examples/ice-ih-64.txt" > out
expect_total 1631289944754
test "$(grep -c ' 815644972377  *815644972377  *0.0000$' out)" = 128
sort -r "$examples/ice-ih-64.txt" | "$PROGRAM" - > out
expect_total 1631289944754

# No arrangement has more defects than there are oxygens, so this takes no sweep.
timeout 10 "$PROGRAM" "$examples/ice-ih-64.txt" --defects 65..65 > out
printf '%s\n' 'Oxygens: 64 (0 on the surface)' 'Bonds: 128 (42 wrapping, 0 pinned)' '' \
  'defects  arrangements' '  total             0' '' \
  'No arrangement fits these pins and allowances.' | diff - out

# Every bond of a chain is free, so 100 bonds have 2^100 arrangements.
awk 'BEGIN { for (at = 0; at < 100; at++) print "bond", at, at + 1 }' > chain
"$PROGRAM" chain --show 1267650600228229401496703205376 > out
expect_total 1267650600228229401496703205376
grep -qx 'Arrangement 1267650600228229401496703205376: 0 defects' out

# In a ring of 10,000 oxygens that each keep one, a single pin forces every other bond.
awk 'BEGIN {
  for (at = 0; at < 10000; at++) { print "bond", at, (at + 1) % 10000; print "allow", at, 1 }
  print "pin 0 1"
}' > ring
"$PROGRAM" ring > out
expect_total 1
test "$(grep -c 'forced [0-9]*->' out)" = 9999
