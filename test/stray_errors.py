#!/usr/bin/env python3
"""Sends answers and errors down one slow pipe. The simulated machine keeps them apart.

Each error that a session can meet has to come between whole answers, on a line of its own.
"""
import os
import re
import resource
import subprocess
import time

# The program enlarges its pipe, so it takes megabytes to leave an answer half written.
BILL = f"Section 1 (revision 0). Terms\n(a) {'x' * 3_000_000}\n"
FETCHED = "reader:1: fetched\n" + "".join(f"  {line}\n" for line in BILL.splitlines())
FOLDER = 'markup: "..": it\'s a folder'
UNSAVED = "markup: the bill was printed and not saved, since some requests are missing"


def start(cores, *arguments, **options):
    return subprocess.Popen(
        [os.environ["PROGRAM"], "bill", *arguments], env={**os.environ, "STET_CORES": str(cores)},
        stdin=subprocess.PIPE, stdout=subprocess.PIPE, stderr=subprocess.STDOUT, text=True,
        **options,
    )


def finish(worker, delay):
    """Returns the exit code, the errors that are between answers, and the other output."""
    time.sleep(delay)
    parts = re.split(r"(?<=\n)(?=\S)", worker.communicate(timeout=60)[0])
    errors = [part[:-1] for part in parts if re.fullmatch(r"markup: .*\n", part)]
    rest = "".join(part for part in parts if not part.startswith("markup: "))
    return worker.returncode, errors, rest


def limit_files():
    resource.setrlimit(resource.RLIMIT_FSIZE, (1000, 1000))


with open("bill", "w") as bill:
    bill.write(BILL)
with open("reader", "w") as reader:
    reader.write("fetch bill\n")

for cores in [1, 4]:
    code, errors, rest = finish(start(cores, *["reader", ".."] * 8), delay=0.5)
    assert rest == FETCHED * 8 + BILL, "an unreadable stream broke an answer"
    assert (code, errors) == (2, [FOLDER] * 8 + [UNSAVED]), errors

    code, errors, rest = finish(start(cores, "reader", "--out", "nowhere/final"), delay=0.5)
    assert rest == FETCHED + BILL, "a failed save broke an answer"
    assert code == 3 and len(errors) == 1 and "couldn't be saved" in errors[0], errors

    # This ends the session while an answer is half written, and for longer than a cancel waits.
    worker = start(cores, "reader", "-", "--journal", f"log{cores}", preexec_fn=limit_files)
    first = os.read(worker.stdout.fileno(), 1).decode()
    print(f'in section 1, insert first "{"y" * 2000}"', file=worker.stdin, flush=True)
    code, errors, rest = finish(worker, delay=3)
    assert first + rest == FETCHED, "a failed journal broke an answer"
    assert code == 3 and len(errors) == 1 and "journal can't be written" in errors[0], errors
