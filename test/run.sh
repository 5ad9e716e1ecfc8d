#!/bin/sh
# Tests the output and exit codes of the built program, $PROGRAM. It runs in an empty folder.
set -eu

printf 'bond a b\nbond b c\nbond c a\n' > ring
"$PROGRAM" ring > out
grep -qx 'Oxygens: 3 (3 on the surface)' out
"$PROGRAM" - < ring | cmp - out

code=0
"$PROGRAM" missing 2> err || code=$?
test "$code" = 2
grep -q 'no such file or folder' err

"$PROGRAM" --help | grep -q usage
