#!/bin/sh
# Tries the built program, $PROGRAM, on the curators' own examples of answers. It runs in an empty
# folder.
set -eu
cases=$(dirname "$0")/answers

for name in grant grants-add-up grant-reaches-no-further refusal best-outcome untraceable; do
  "$PROGRAM" - < "$cases/$name.json" > out
  diff "$cases/$name.out" out
done

"$PROGRAM" - --json < "$cases/grants-in-json.json" > out
diff "$cases/grants-in-json.out" out

code=0
"$PROGRAM" - < "$cases/contradiction.json" > out 2> err || code=$?
[ "$code" = 1 ]
[ ! -s out ]
grep -q L-12 err
grep -q L-13 err
