#!/bin/sh
# A journal can't be an input or --out, by any name. The simulated machine can't redirect standard
# input from a file.
set -eu
. "$(dirname "$0")/helpers.sh"

printf 'Section 1. Terms\n(a) A\n' > bill
: > empty
ln -s empty soft
ln empty hard
ln -s missing dangling
ln -s dangling chain
ln -s . here

for journal in empty soft hard; do
  for other in here/empty soft hard '- < empty' '/dev/stdin < empty' '--out soft' '--out hard'; do
    expect_refused 'journal .* is also' "bill --journal $journal $other"
  done
done

for journal in missing dangling chain; do
  for out in "$PWD/missing" here/missing dangling chain; do
    expect_refused 'journal .* is also' "bill --journal $journal --out '$out'"
  done
done

# Pipes are still read beside a journal.
echo 'in section 1, strike (a)' | "$PROGRAM" bill /dev/fd/3 --journal dangling --out final 3<&0
"$PROGRAM" bill --journal missing | cmp - final
