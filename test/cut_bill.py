#!/usr/bin/env python3
"""Pipes in a bill that's cut short. The simulated machine has no name for a pipe."""
import os
import subprocess

BILL = 'Section 2. Definitions\n(a) "Dusk" is half an hour after sunset.\n'.encode()

command = [os.environ["PROGRAM"], "/dev/stdin", "--out", "final"]
run = subprocess.run(command, input=BILL[:-9], capture_output=True, timeout=60)
assert run.returncode == 2 and b"cut short" in run.stderr, run
assert not os.path.exists("final")
