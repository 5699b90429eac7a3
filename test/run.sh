#!/bin/sh
# Tries the built program, $PROGRAM, on the demo and on the curators' own examples. It runs in an
# empty folder.
set -eu
demo=$(dirname "$0")/../demo

"$PROGRAM" "$demo/catalog.json" > out
diff "$demo/report.txt" out

for catalog in "$(dirname "$0")"/catalogs/*.json; do
  "$PROGRAM" - < "$catalog" > out
  diff "${catalog%.json}.out" out
done

code=0
echo '{' | "$PROGRAM" - > out 2> err || code=$?
[ "$code" = 1 ]
[ ! -s out ]
[ -s err ]
