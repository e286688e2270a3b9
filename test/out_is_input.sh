#!/bin/sh
# --out mustn't overwrite an input. The simulated machine can't redirect standard input from a file.
set -eu

printf 'Section 1. Terms\n(a) A\n' > bill
echo 'in section 1, strike (a)' > requests
cat bill requests > before

expect_refused() {
  code=0
  eval "\"\$PROGRAM\" $1" > answers 2> errors || code=$?
  cat bill requests | cmp -s - before || { echo "an input was overwritten by: $1"; exit 1; }
  [ "$code" = 2 ] && grep -q 'would overwrite' errors || { echo "not refused: $1"; exit 1; }
}

ln -s requests soft
ln requests hard
for out in requests ./requests soft hard; do
  for input in requests soft hard '- < requests' '- <> requests' '/dev/stdin < requests'; do
    expect_refused "bill $input --out $out"
  done
done

expect_refused '/dev/stdin --out bill < bill'

# Writing to a device, such as a terminal, overwrites nothing that was read from it.
"$PROGRAM" bill - --out /dev/null < /dev/null
