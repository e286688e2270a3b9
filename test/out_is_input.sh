#!/bin/sh
# --out mustn't overwrite an input. The simulated machine can't redirect standard input from a file.
set -eu
. "$(dirname "$0")/helpers.sh"

printf 'Section 1. Terms\n(a) A\n' > bill
echo 'in section 1, strike (a)' > requests
ln -s requests soft
ln requests hard

for out in requests ./requests soft hard; do
  for input in requests soft hard '- < requests' '- <> requests' '/dev/stdin < requests'; do
    expect_refused 'would overwrite' "bill $input --out $out"
  done
done

expect_refused 'would overwrite' '/dev/stdin --out bill < bill'

# Writing to a device, such as a terminal, overwrites nothing that was read from it.
"$PROGRAM" bill - --out /dev/null < /dev/null
