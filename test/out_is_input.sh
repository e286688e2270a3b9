#!/bin/sh
# --out mustn't overwrite an input. The simulated machine can't redirect standard input from a file.
set -eu

printf 'Section 1. Terms\n(a) A\n' > bill
echo 'in section 1, strike (a)' > requests
cat bill requests > before

expect_refused() {
  code=0
  eval "\"\$PROGRAM\" $1" > answers 2> errors || code=$?
  cat bill requests | cmp -s - before || { echo "an input was overwritten by: $1"; exit 1; }
  [ "$code" = 2 ] && grep -q 'would overwrite' errors || { echo "not refused: $1"; exit 1; }
}

expect_refused 'bill - --out requests < requests'
