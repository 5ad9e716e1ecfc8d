#!/bin/sh
# Runs the examples in README.md on the built program, $PROGRAM. It runs in an empty folder.
set -eu
top=$(dirname "$0")/..

# Prints the indented block that follows the line of README.md that has this text.
block_after() {
  awk -v marker="$1" '
    !found { found = index($0, marker); next }
    /^$/ { if (started) blanks = blanks "\n"; next }
    /^    / { printf "%s%s\n", blanks, substr($0, 5); blanks = ""; started = 1; next }
    started { exit }
  ' "$top/README.md"
}

mkdir out examples
ln -s "$PROGRAM" out/ice
cp "$top"/examples/*.txt examples

block_after 'This is examples/ring.txt:' | diff - examples/ring.txt

block_after 'with up to one defect:' | grep -v '^stet ' | sh -e > report
test -s report
block_after 'The second command prints this report:' | diff - report

command='out/ice examples/ring.txt --defects 1..1 --examples 2'
$command | sed '1,/^$/d' > report
block_after "\`$command\` prints:" | diff - report

block_after 'add the line `flux 0 0 0`:' | sh -e > report
test "$(grep -c '^Arrangement .*, flux 0 0 0$' report)" = 3

(cat examples/ice-ic-8.txt; echo 'flux 0 0 *') | out/ice - --by-flux > report
awk -v RS= 'NR == 3' report > table
block_after 'with `flux 0 0 *`, that' | diff - table

# Each of the commands after the options gives a report.
block_after 'These commands count a cage' > commands
sh -e commands > reports
test "$(awk '$1 == "total" { print $2 }' reports | paste -sd ' ' -)" = '3600000 3210 1800000'
