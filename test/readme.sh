#!/bin/sh
# Checks that the example in README.md runs as shown, with the built program, $PROGRAM, in place of
# tmp/main. It runs in an empty folder.
set -eu
project=$(dirname "$0")/..

block() { sed -n "/^\`\`\`$1\$/,/^\`\`\`\$/p" "$project/README.md" | sed '1d;$d'; }

block json | diff - "$project/demo/small.json"

mkdir demo tmp
cp "$project/demo/small.json" demo/
ln -s "$PROGRAM" tmp/main
block sh | grep -v '^stet build$' | sh -e > out
block text | diff - out
