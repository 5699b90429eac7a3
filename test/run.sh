#!/bin/sh
# Tries the built program, $PROGRAM, on the demo. It runs in an empty folder.
set -eu
demo=$(dirname "$0")/../demo

"$PROGRAM" "$demo/catalog.json" > out
diff "$demo/report.txt" out

code=0
echo '{' | "$PROGRAM" - > out 2> err || code=$?
[ "$code" = 1 ]
[ ! -s out ]
[ -s err ]
