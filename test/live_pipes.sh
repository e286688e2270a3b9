#!/bin/sh
# Runs a live session of the built program, $PROGRAM, through named pipes.
set -eu

wait_for() {
  tries=0
  until grep -qF -- "$1" answers; do
    tries=$((tries + 1))
    [ "$tries" -lt 600 ] || { echo "expected '$1', but got: $(cat answers)"; exit 1; }
    sleep 0.05
  done
}

printf 'Section 1. Terms\n(a) A\n(b) B\n(c) See [section 1(b)].\n' > bill
printf 'Section 1 (revision 1). Terms\n(a) B\n(b) See [section 1(a)].\n' > expected
mkfifo reader committee

# Even on one core, a pipe that nobody has opened yet mustn't hold up the others.
for cores in 1 4; do
  : > answers
  STET_CORES=$cores timeout 120 "$PROGRAM" bill reader committee --out final > answers &
  worker=$!
  trap 'kill "$worker" 2> /dev/null' EXIT

  exec 3> committee
  echo 'in section 1, strike (a)' >&3
  wait_for 'committee:1: applied: section 1 revision 1'

  echo 'fetch section 1' > reader
  wait_for '  (b) See [section 1(a)].'

  echo 'in section 1, strike (a)' >&3
  wait_for "committee:2: refused: can't find section 1(a) of revision 0"
  exec 3>&-

  code=0
  wait "$worker" || code=$?
  trap - EXIT
  [ "$code" = 1 ] || { echo "expected exit code 1, but got $code"; exit 1; }
  diff expected final
  rm final
done
