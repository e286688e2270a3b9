#!/usr/bin/env python3
"""Sends answers and errors down one slow pipe. The simulated machine keeps them apart."""
import os
import subprocess
import time

PARAGRAPH = "(a) " + "x" * 300_000

with open("bill", "w") as bill:
    bill.write(f"Section 1. Terms\n{PARAGRAPH}\n")
with open("reader", "w") as reader:
    reader.write("fetch bill\n")

worker = subprocess.Popen(
    [os.environ["PROGRAM"], "bill", *["reader", ".."] * 3],
    stdout=subprocess.PIPE, stderr=subprocess.STDOUT, text=True,
)
time.sleep(1)
lines = worker.communicate(timeout=60)[0].splitlines()
assert lines.count(f"  {PARAGRAPH}") == 3, "an answer was broken"
assert 'markup: "..": it\'s a folder' in lines and worker.returncode == 2
