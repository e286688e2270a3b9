#!/bin/sh
# Amends a section that 80,000 others cite. This takes a second, unless the work is quadratic.
set -eu

awk 'BEGIN {
  print "Section 0. Terms\n(a) A"
  for (n = 1; n <= 80000; n++) print "Section " n ". Duties\n(a) See [section 0(a)]."
}' > bill
yes 'in section 0, insert first "New"' | head -n 26 > one
cp one two

timeout 30 "$PROGRAM" bill one two --out final > answers
[ "$(grep -c applied answers)" = 52 ]
[ "$(grep -cF '[section 0(aaa)]' final)" = 80000 ]
grep -qxF '(aaa) A' final
