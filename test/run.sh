#!/bin/sh
# Runs the built program, $PROGRAM, on the example.
set -eu
here=$(dirname "$0")

"$PROGRAM" report "$here/../example" > out
diff "$here/expected/report.txt" out

code=0
"$PROGRAM" report missing 2> err || code=$?
[ "$code" = 2 ]
grep -q 'no such file or folder' err

"$PROGRAM" --help > out
grep -q usage out
