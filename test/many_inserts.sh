#!/bin/sh
# Sends one amendment of 200,000 insertions. Applying it took 2.2 GB, and printed 770 MB.
set -eu

printf 'Section 2 (revision 0). Terms\n(a) A\n' > bill
awk 'BEGIN {
  printf "in section 2, insert first \"x\""
  for (n = 1; n < 200000; n++) printf " and insert first \"x\""
  print ""
}' > flood

timeout 30 "$PROGRAM" bill flood | head -c 1000 > answers
{ echo 'flood:1: refused: section 2 would have more than 1000 paragraphs'; cat bill; } | cmp - answers
