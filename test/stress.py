#!/usr/bin/env python3
"""Runs many committees and readers on real threads, and checks every bill that a reader gets.

Each paragraph's text is its own name, a cross-reference, and the name of the paragraph that the
reference was written about. So a fetched bill shows by itself whether its references are right.
"""
import os
import random
import re
import subprocess

from helpers import label

SECTIONS, PARAGRAPHS, COMMITTEES, AMENDMENTS, READERS, FETCHES = 200, 60, 12, 1000, 3, 25
CONFORMING_COMMITTEES = REPLACING_COMMITTEES = 2
rng = random.Random(1)


def paragraph(name):
    section, position = rng.randrange(SECTIONS), rng.randrange(PARAGRAPHS // 2)
    return f"{name} [section {section}{label(position)}] P{section}.{position}"


def write(name, lines):
    with open(name, "w") as file:
        file.write("".join(line + "\n" for line in lines))


# For each revision of a section that has been read, its paragraphs' designations by their names.
seen = {}


def check(lines):
    """Checks a bill's designations and references, and returns its paragraphs' names."""
    names, references = {}, []
    for line in filter(None, lines):
        if heading := re.fullmatch(r"Section (\d+) \(revision (\d+)\)\. Heading", line):
            section, position = heading[1], 0
            labels = seen[section, heading[2]] = {}
            continue
        found = re.fullmatch(r"(\S+) (\S+) \[section (\d+\(\w+\))(, struck)?\] (\S+)", line)
        assert found and found[1] == label(position), line
        names[section + found[1]] = found[2]
        labels[found[2]] = found[1]
        references.append(found.group(3, 4, 5))
        position += 1

    present = set(names.values())
    assert len(present) == len(names)
    for citation, is_struck, meant in references:
        assert meant not in present if is_struck else names[citation] == meant, (citation, meant)
    return present


bill, expected = [], set()
for section in range(SECTIONS):
    bill.append(f"Section {section}. Heading")
    for position in range(PARAGRAPHS):
        expected.add(f"P{section}.{position}")
        bill.append(f"{label(position)} {paragraph(f'P{section}.{position}')}")
write("bill", bill)

# Committees work from the end of each section toward its start, so that many drafts stay good.
streams, effects = [], {}
for committee in range(COMMITTEES + CONFORMING_COMMITTEES):
    prefix = "conform " if committee >= COMMITTEES else ""
    stream, lines = f"{'conforming' if prefix else 'committee'}{committee}", []
    for index in range(AMENDMENTS):
        section = rng.randrange(SECTIONS)
        position = (AMENDMENTS - 1 - index) * PARAGRAPHS // AMENDMENTS
        if rng.random() < 0.5:
            name, instruction = f"P{section}.{position}", f"strike {label(position)}"
        else:
            name = f"N{committee}.{index}"
            instruction = f'insert after {label(position)} "{paragraph(name)}"'
        lines.append(f"{prefix}in section {section}, {instruction}")
        effects[f"{stream}:{index + 1}"] = name
    write(stream, lines)
    streams.append(stream)

# These go for the same references in the same order, so only one of them can change each.
introduced = [re.fullmatch(r"(\S+) (P(\d+)\S+) (.+)", line) for line in bill]
targets, rewordings = rng.sample(list(filter(None, introduced)), AMENDMENTS), {}
for committee in range(REPLACING_COMMITTEES):
    stream, lines = f"replacing{committee}", []
    for index, target in enumerate(targets):
        designation, name, section, old = target.groups()
        new = paragraph(name)
        instruction = f'replace "{name} {old}" with "{new}" in {designation}'
        if (cited := re.match(r"\[section (\d+)", old)[1]) != section:
            instruction += f"; citing section {cited}"
        lines.append(f"conform in section {section}, {instruction}")
        rewordings[f"{stream}:{index + 1}"] = name, old.split()[-1], new.split()[-1]
    write(stream, lines)
    streams.append(stream)

for reader in range(READERS):
    write(f"reader{reader}", ["fetch bill", *(f"trace section {n}" for n in range(20))] * FETCHES)
    streams.append(f"reader{reader}")

run = subprocess.run(
    [os.environ["PROGRAM"], "bill", *streams, "--out", "final"],
    env={**os.environ, "STET_CORES": "8"}, capture_output=True, text=True, timeout=300,
)
assert (run.returncode, run.stderr) == (1, ""), run.stderr

applied = conformed = fetched = 0
traces, replaced = [], {}
for answer in re.split(r"\n(?=\S)", run.stdout):
    first, *rest = answer.split("\n")
    source, verdict = first.split(": ", 1)
    if verdict == "fetched":
        check(line[2:] for line in rest)
        fetched += 1
        continue

    if traced := re.fullmatch(r"traced: section (\d+) from revision 0 to (\d+)", verdict):
        traces.append((traced[1], traced[2], rest))
        continue

    if source.startswith("replacing"):
        name, old, new = rewordings.pop(source)
        if verdict.startswith("applied"):
            # Words that are replaced with themselves are still there for the other committee.
            if new != old:
                assert name not in replaced, first
                replaced[name] = new
        else:
            assert re.match(r"refused: \S+ \S+ of revision 0 (was struck|doesn't now say)", verdict)
        continue

    name, is_conforming = effects.pop(source), source.startswith("conforming")
    if verdict.startswith("applied"):
        applied += not is_conforming
        conformed += is_conforming
        if name.startswith("P"):
            expected.remove(name)  # This fails if a paragraph is struck twice.
        else:
            expected.add(name)
    elif is_conforming:
        assert re.fullmatch(r"refused: .* of revision 0 was struck in revision \d+", verdict), first
    else:
        assert verdict.startswith("refused: can't find section"), first

assert not effects and not rewordings and fetched == READERS * FETCHES
assert applied >= SECTIONS and conformed >= SECTIONS, (applied, conformed)
with open("final") as final:
    final_lines = final.read().split("\n")
assert check(final_lines) == expected

cited = {words[1]: words[-1] for words in map(str.split, filter(None, final_lines))}
assert replaced and all(cited[name] == replaced[name] for name in expected & replaced.keys())

# A trace has to agree with any fetch of the revision that it ends at.
traces = [trace for trace in traces if trace[:2] in seen]
assert traces
for section, revision, lines in traces:
    for position in range(PARAGRAPHS):
        now = seen[section, revision].get(f"P{section}.{position}")
        fate = f"is now {now}" if now else "was struck in revision "
        assert lines[position].startswith(f"  {label(position)} {fate}"), lines[position]

print(f"{applied} amendments were applied as drafted, and {conformed} were conformed")
print(f"{len(replaced)} references were replaced")
print(f"{fetched} fetched bills and {len(traces)} traces were checked")
