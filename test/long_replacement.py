#!/usr/bin/env python3
"""Replaces words in a paragraph of 12 MB, and then makes 200,000 replacements in one amendment.

Millions of places nearly match the old words, so trying each place in turn would take hours.
"""
import os
import subprocess

COUNT, CHAIN = 4_000_000, 200_000
half = "aa " * (COUNT // 2)
cut_words, other_end = f"a {half}a", f"{half}b"
chain = " and ".join(f'replace "{n}" with "{n + 1}" in (b)' for n in range(CHAIN))
refused = "refused: section 1(a) of revision 0"
applied = "applied: section 1 revision 1"
exchanges = [
    (f'replace "{cut_words}" with "X" in (a)', f'{refused} doesn\'t now say "{cut_words}"'),
    (f'replace "{other_end}" with "X" in (a)', f'{refused} doesn\'t now say "{other_end}"'),
    (f'replace "{half}" with "X" in (a)', f'{refused} says "{half.strip()}" more than once'),
    (f'replace "{half}[section 1(b)]" with "X" in (a) and {chain}', applied),
]

with open("bill", "w") as bill:
    bill.write(f"Section 1. Terms\n(a) {'aa ' * COUNT}[section 1(b)]\n(b) Pay 0 dollars.\n")

expected = "".join(f"-:{index + 1}: {answer}\n" for index, (_, answer) in enumerate(exchanges))
expected += f"Section 1 (revision 1). Terms\n(a) {half}X\n(b) Pay {CHAIN} dollars.\n"

for prefix in ["", "conform "]:
    lines = "".join(f"{prefix}in section 1, {instructions}\n" for instructions, _ in exchanges)
    run = subprocess.run(
        [os.environ["PROGRAM"], "bill", "-"],
        input=lines, capture_output=True, text=True, timeout=60,
    )
    assert (run.returncode, run.stderr) == (1, ""), run.stderr
    assert run.stdout == expected
