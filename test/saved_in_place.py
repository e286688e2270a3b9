#!/usr/bin/env python3
"""Saves a file of requests in place, while a slow reader holds up the session that's serving it."""
import os
import subprocess

FETCHES = "fetch bill\n" * 2000
STRIKE = "in section 2, strike (c) through (e)\n"
HEADING = "Section 2 (revision {}). Terms\n"


def write(name, text):
    with open(name, "w") as file:
        file.write(text)


write("bill", HEADING.format(0) + "".join(f"({x}) {x * 100}\n" for x in "abcde"))
write("drafts", FETCHES + STRIKE)
worker = subprocess.Popen(
    [os.environ["PROGRAM"], "bill", "drafts", "--out", "final"], stdout=subprocess.PIPE, text=True
)
assert worker.stdout.readline() == "drafts:1: fetched\n"
write("drafts", FETCHES + "# Approved.\n" + STRIKE)
last = worker.stdout.readlines()[-1]
assert (worker.wait(timeout=60), last) == (0, "drafts:2001: applied: section 2 revision 1\n"), last
with open("final") as final:
    assert final.read() == HEADING.format(1) + f"(a) {'a' * 100}\n(b) {'b' * 100}\n"
