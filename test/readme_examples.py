#!/usr/bin/env python3
"""Runs each example in README.md, and compares all that it prints with what's shown there."""
import os
import re
import subprocess
from pathlib import Path

project = Path(__file__).resolve().parent.parent
readme = (project / "README.md").read_text(encoding="utf-8")
os.symlink(project / "example", "example")
os.mkdir("tmp")
os.symlink(os.environ["PROGRAM"], "tmp/main")

# A command is one line, or else runs to the END of its input.
examples = re.findall(r"```console\n\$ ([^\n]*<<'END'\n.*?\nEND\n|[^\n]*\n)(.*?)```", readme, re.S)
assert examples and len(examples) == readme.count("```console")
for command, shown in examples:
    ran = subprocess.run(command, shell=True, capture_output=True, text=True, timeout=60)
    assert (ran.stdout, ran.stderr) == (shown, ""), (command, ran)

# These are listed with no output, and none of them may be refused.
listed = re.search(r"^    fetch bill\n(    .*\n)+", readme, re.M)[0]
for line in listed.splitlines(keepends=True):
    command = ["tmp/main", "example/bill", "-"]
    subprocess.run(command, input=line, capture_output=True, text=True, timeout=60, check=True)
