#!/bin/sh
# Runs the built program, $PROGRAM, on the example.
set -eu
here=$(dirname "$0")

"$PROGRAM" report "$here/../example" > out
diff "$here/expected/report.txt" out

code=0
"$PROGRAM" report missing 2> err || code=$?
[ "$code" = 2 ]
grep -q 'no such file or folder' err

# With its output closed, the report is lost, and the exit code has to say so.
code=0
"$PROGRAM" report "$here/../example" >&- 2> err || code=$?
[ "$code" = 3 ]
grep -q 'the output is incomplete' err

"$PROGRAM" --help > out
grep -q usage out
