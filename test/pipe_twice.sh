#!/bin/sh
# Two readers of one pipe would each get pieces of its lines, so a pipe can only be given once.
set -eu

printf 'Section 1. Terms\n(a) A\n' > bill
mkfifo pipe
exec 3<> pipe  # This lets the pipe be opened without waiting for a writer.

expect_refused() {
  code=0
  eval "timeout 10 \"\$PROGRAM\" bill $1" > answers 2> errors || code=$?
  [ "$code" = 2 ] && grep -q 'are the same pipe' errors || { echo "not refused: $1"; exit 1; }
}

ln -s pipe link
for first in - pipe link /dev/stdin; do
  for second in pipe ./pipe link /dev/stdin /dev/fd/3; do
    expect_refused "$first /dev/null $second < pipe"
  done
done

# Each reader of a file gets all of it.
echo 'fetch bill' > reader
"$PROGRAM" bill reader reader > answers
[ "$(grep -c fetched answers)" = 2 ]
