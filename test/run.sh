#!/bin/sh
# Tests the built program, $PROGRAM. It runs in an empty folder.
set -eu

printf 'Section 1 (revision 0). Terms\n(a) A\n' > bill
"$PROGRAM" bill > out
diff bill out
