#!/bin/sh
# Sends 100 runs of 26 million designations each. Listing one took a gigabyte and three seconds.
set -eu

printf 'Section 1. Terms\n(a) A\n(b) B\n' > bill
last=$(head -c 1000000 /dev/zero | tr '\0' z)

# Conforming finds a run's paragraphs one by one, but not before it has checked the run's end.
for prefix in '' 'conform '; do
  code=0
  for _ in $(seq 100); do echo "${prefix}in section 1, strike (a) through ($last)"; done |
    timeout 60 "$PROGRAM" bill - --out final > answers || code=$?
  [ "$code" = 1 ]
  [ "$(grep -cF "refused: can't find section 1(c) of revision 0" answers)" = 100 ]
done
