#!/usr/bin/env python3
"""Makes 50,000 small amendments to a section of 1,000 paragraphs, and then uses its whole history.

That has to fit in 100 MB. The traces took half a second each when they went one revision at a time.
"""
import os
import random
import resource
import subprocess

from helpers import label

PARAGRAPHS, AMENDMENTS, TRACED = 1000, 50_000, [0, 1, 255, 256, 257, 25_000, 49_999]
rng = random.Random(1)


def printed(revision, names):
    return [f"Section 1 (revision {revision}). Terms"] + [
        f"{label(position)} {name}" for position, name in enumerate(names)
    ]


names = [f"P{position}" for position in range(PARAGRAPHS)]
with open("bill", "w") as bill:
    print(*printed(0, names), sep="\n", file=bill)

# Each amendment moves hundreds of paragraphs. Most strike the last one's insertion, so that half of
# the introduced paragraphs outlive them all, and can be named by their first designations.
copies, struck_in, victim = {}, {}, "P0"
with open("requests", "w") as requests:
    for revision in range(AMENDMENTS):
        if revision in TRACED:
            copies[revision] = list(names)
        if revision % 100 == 99 and revision < AMENDMENTS - 1:
            victim = f"P{revision // 100 * 2 + 2}"
        anchor, new = rng.randrange(1, PARAGRAPHS, 2), f"N{revision}"
        position = names.index(f"P{anchor}")
        if victim.startswith("P"):
            line = f"conform in section 1, strike {label(int(victim[1:]))}"
            line += f' and insert after {label(anchor)} "{new}"'
        else:
            line = f"in section 1 revision {revision}, strike {label(names.index(victim))}"
            line += f' and insert after {label(position)} "{new}"'
        print(line, file=requests)
        names.insert(position + 1, new)
        names.remove(victim)
        struck_in[victim], victim = revision + 1, new
    for revision in TRACED * 50:
        print(f"trace section 1 revision {revision}", file=requests)


def expected_lines():
    for line in range(1, AMENDMENTS + 1):
        yield f"requests:{line}: applied: section 1 revision {line}"
    now = {name: label(position) for position, name in enumerate(names)}
    for line, revision in enumerate(TRACED * 50, AMENDMENTS + 1):
        yield f"requests:{line}: traced: section 1 from revision {revision} to {AMENDMENTS}"
        for position, name in enumerate(copies[revision]):
            if name in now:
                yield f"  {label(position)} is now {now[name]}"
            else:
                yield f"  {label(position)} was struck in revision {struck_in[name]}"
    yield from printed(AMENDMENTS, names)


with open("answers", "w") as answers:
    command = [os.environ["PROGRAM"], "bill", "requests"]
    subprocess.run(command, stdout=answers, timeout=120, check=True)
with open("answers") as answers:
    for found, expected in zip(answers, expected_lines(), strict=True):
        assert found == expected + "\n", (found, expected)

# Linux gives kilobytes, and counts what this script had when it started the program.
peak = resource.getrusage(resource.RUSAGE_CHILDREN).ru_maxrss * 1024
assert peak < 100_000_000, peak
print(f"at most {peak // 1_000_000} MB was used")
