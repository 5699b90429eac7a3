#!/bin/sh
# Tries the built program, $PROGRAM, on the demo and on every case in test/cases/. It runs in an
# empty folder. A case is a catalog, NAME.json, and these files beside it:
#
#   NAME.out   the report, if the program should succeed
#   NAME.err   the error and then "exit CODE", if it should fail
#   NAME.args  its options, if there are any
set -eu
here=$(dirname "$0")

"$PROGRAM" "$here/../demo/catalog.json" > out
diff "$here/../demo/report.txt" out

contents() { if [ -f "$1" ]; then cat "$1"; fi; }

# The names come from every file, so that one with no catalog fails too.
for name in $(ls "$here/cases" | sed 's/\.[^.]*$//' | sort -u); do
  echo "$name"
  case=$here/cases/$name
  "$PROGRAM" - $(contents "$case.args") < "$case.json" > out 2> err || echo "exit $?" >> err
  contents "$case.out" | diff - out
  contents "$case.err" | diff - err
done
