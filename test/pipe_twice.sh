#!/bin/sh
# Two readers of one pipe would each get pieces of its lines, so a pipe can only be given once.
set -eu
. "$(dirname "$0")/helpers.sh"

printf 'Section 1. Terms\n(a) A\n' > bill
mkfifo pipe
exec 3<> pipe  # This lets the pipe be opened without waiting for a writer.
ln -s pipe link

for first in - pipe link /dev/stdin; do
  for second in pipe ./pipe link /dev/stdin /dev/fd/3; do
    expect_refused 'are the same pipe' "bill $first /dev/null $second < pipe"
  done
done

# Each reader of a file gets all of it.
echo 'fetch bill' > reader
"$PROGRAM" bill reader reader > answers
[ "$(grep -c fetched answers)" = 2 ]
