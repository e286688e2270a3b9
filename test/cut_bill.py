#!/usr/bin/env python3
"""Cuts a bill at every byte, and pipes it in. The simulated machine has no name for a pipe."""
import os
import subprocess

BILL = """A bill\r
Section 1. Duties
(a) Tend [section 2(a)].
Section 2. Terms
(a) “Dusk” is ½ an hour after sunset.
""".encode()

WAYS = [
    'cat bill | "$PROGRAM" /dev/stdin',
    'cat bill | 3<&0 "$PROGRAM" /dev/fd/3',
    'cat bill > pipe & "$PROGRAM" pipe',
]


def run(way):
    """Returns the exit code, what was printed, the saved bill and whether there's a journal."""
    with open("final", "w") as final:
        final.write("old")
    command = f"{way} reader --out final --journal log"
    ran = subprocess.run(command, shell=True, capture_output=True, text=True, timeout=60)
    if has_journal := os.path.exists("log"):
        os.remove("log")
    with open("final") as final:
        return ran.returncode, ran.stdout, final.read(), has_journal, ran.stderr


os.mkfifo("pipe")
with open("reader", "w") as reader:
    reader.write("fetch bill\n")

for size in range(len(BILL) + 1):
    with open("bill", "wb") as bill:
        bill.write(BILL[:size])
    from_file = run('"$PROGRAM" bill')
    assert "cut short" not in from_file[-1], size
    assert run('< bill "$PROGRAM" /dev/stdin')[:-1] == from_file[:-1], size
    for way in WAYS:
        *outcome, errors = piped = run(way)
        if BILL[:size].endswith(b"\n"):
            assert piped[:-1] == from_file[:-1], (size, way, piped)
        else:
            assert outcome == [2, "", "old", False] and "cut short" in errors, (size, way, piped)

assert from_file[0] == 0
