#!/usr/bin/env python3
"""Changes a file of requests, while a slow reader holds up the session that's serving it.

The simulated machine can't redirect standard input from a file.
"""
import os
import subprocess

FETCHES = "fetch bill\n" * 2000
STRIKE = "in section 2, strike (c) through (e)\n"
DRAFTS = "# Drafts\n" + FETCHES + STRIKE
HEADING = "Section 2 (revision {}). Terms\n"


def write(name, text, mode="w"):
    with open(name, mode) as file:
        file.write(text)


def rename_over():
    write("new", FETCHES)
    os.rename("new", "drafts")


edits = [
    lambda: write("drafts", DRAFTS.replace(STRIKE, "# Approved.\n" + STRIKE)),
    lambda: write("drafts", DRAFTS.replace("(e)", "(d)")),
    lambda: write("drafts", "in section 2, strike (a)\n" + DRAFTS),
    lambda: write("drafts", ""),
    lambda: write("drafts", "in section 2, strike (a)\n", mode="a"),
    lambda: os.remove("drafts"),
    rename_over,
]

# Each has the command, and the number that the strike's line gets.
run = '"$PROGRAM" bill --out final'
ways = [
    (f"{run} drafts", 2002),
    (f"{run} - < drafts", 2002),
    (f"{run} - <> drafts", 2002),
    (f"{run} /dev/stdin < drafts", 2002),
    (f"(read -r comment; {run} -) < drafts", 2001),
]

write("bill", HEADING.format(0) + "".join(f"({x}) {x * 100}\n" for x in "abcde"))
for command, line_number in ways:
    for index, edit in enumerate(edits):
        write("drafts", DRAFTS)
        worker = subprocess.Popen(command, shell=True, stdout=subprocess.PIPE, text=True)
        assert worker.stdout.readline().endswith(": fetched\n")
        edit()
        answers = [line for line in worker.stdout if not line.startswith(" ")]
        case = command, index, answers[-1]
        assert (worker.wait(timeout=60), len(answers)) == (0, 2000), case
        assert answers[-1].endswith(f":{line_number}: applied: section 2 revision 1\n"), case
        with open("final") as final:
            assert final.read() == HEADING.format(1) + f"(a) {'a' * 100}\n(b) {'b' * 100}\n", case
        os.remove("final")
