#!/bin/sh
# Holds the numbers of arrangements fixed, since a user may have written them down. It runs the
# built program, $PROGRAM, in an empty folder.
#
# The numbers follow src/numbering_order.stet. So if this fails after a change there, that change
# has renumbered every user's arrangements. numbering.txt is the output of earlier versions, and
# nothing in it may be rewritten.
set -eu
here=$(dirname "$0")
examples=$here/../examples

# Prints just the examples in the report on the network that's on standard input.
examples_of() {
  "$PROGRAM" - "$@" > report
  sed -n '/^Arrangement /,$p' report
}

# A pentagonal tube of this many rings.
tube() {
  awk -v rings="$1" 'BEGIN {
    for (ring = 0; ring < rings; ring++) for (k = 0; k < 5; k++) {
      print "bond", ring "." k, ring "." (k + 1) % 5
      if (ring > 0) print "bond", ring - 1 "." k, ring "." k
    }
  }'
}

{
  echo '# Ice Ic, 8 molecules'
  examples_of --defects 2 --show 45 --show 91 --show 2000 < "$examples/ice-ic-8.txt"

  echo '# Ice Ih, 64 molecules'
  examples_of --show 1 --show 1000000000000 < "$examples/ice-ih-64.txt"

  echo '# The dodecahedron, with pins and allowances'
  { cat "$examples/dodecahedron.txt"; printf 'pin a1 a2\npin c3 b3\nallow d1 1\nallow b2 0 2\n'; } |
    examples_of --defects 2 --examples 5

  echo '# Three pieces'
  cat "$examples/ring.txt" "$examples/ice-ic-8.txt" "$examples/dodecahedron.txt" |
    examples_of --show 123456789

  # A large network's order comes from a narrower search. Its arrangements are too long to list.
  echo '# The checksum for a tube of 600 molecules'
  tube 120 | examples_of --examples 7 > tube
  cksum < tube

  # This one is swept in another order than the one that numbers it.
  echo '# Ice Ih, 80 molecules'
  examples_of --show 1000000000000000 < "$examples/ice-ih-80.txt"

  echo '# Ice Ih, 48 molecules, with a flux line'
  { cat "$examples/ice-ih-48.txt"; echo 'flux 0 0 0'; } | examples_of --show 123456789

  echo '# Ice Ih, 80 molecules in another listing, and the checksum for its whole report'
  examples_of --show 1234567890123456 < "$here/relisted-80.txt"
  cksum < report
} > shown

diff "$here/numbering.txt" shown
