#!/bin/sh
# Tries the built program, $PROGRAM, on the curators' own examples of answers. It runs in an empty
# folder.
set -eu
cases=$(dirname "$0")/answers

for name in grant grants-add-up grant-reaches-no-further refusal best-outcome untraceable \
  acknowledgment acknowledgments-add-up acknowledgment-without-attribution acknowledgment-removed \
  acknowledgment-in-translation letter-about-two-works; do
  "$PROGRAM" - < "$cases/$name.json" > out
  diff "$cases/$name.out" out
done

for name in grants-in-json acknowledgment-in-json; do
  "$PROGRAM" - --json < "$cases/$name.json" > out
  diff "$cases/$name.out" out
done

expect_invalid() {
  code=0
  "$PROGRAM" - < "$cases/$1.json" > out 2> err || code=$?
  [ "$code" = 1 ]
  [ ! -s out ]
}

expect_invalid contradiction
grep -q L-12 err
grep -q L-13 err

expect_invalid acknowledged-refusal
grep -q L-9 err

expect_invalid blank-acknowledgment
grep -q 'blank acknowledgment' err

expect_invalid half-acknowledged-letter
grep -q L-1 err

expect_invalid misspelled-permission
grep -q 'L-2.*Sell' err

expect_invalid misspelled-waiver
grep -q 'L-3.*register_readers' err
