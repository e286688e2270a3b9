#!/usr/bin/env python3
"""Runs many committees and readers on real threads, and checks every bill that a reader gets.

Each paragraph's text is its own name, a cross-reference, and the name of the paragraph that the
reference was written about. So a fetched bill shows by itself whether its references are right.
"""
import os
import random
import re
import subprocess

from helpers import label

SECTIONS, PARAGRAPHS, AMENDMENTS, FETCHES = 200, 60, 1000, 25
PLAIN_COMMITTEES, CONFORMING_COMMITTEES, REPLACING_COMMITTEES, READERS = 12, 2, 2, 3
rng = random.Random(1)


def paragraph(name):
    section, position = rng.randrange(SECTIONS), rng.randrange(PARAGRAPHS // 2)
    return f"{name} [section {section}{label(position)}] P{section}.{position}"


def introduced_bill():
    lines = []
    for section in range(SECTIONS):
        lines.append(f"Section {section}. Heading")
        for position in range(PARAGRAPHS):
            lines.append(f"{label(position)} {paragraph(f'P{section}.{position}')}")
    return lines


class Ledger:
    """What the answers have said so far."""

    def __init__(self):
        # The paragraphs that should be left, and what each replaced reference should be about.
        self.names = {f"P{n}.{position}" for n in range(SECTIONS) for position in range(PARAGRAPHS)}
        self.replaced = {}

        # For each revision of a section that has been read, its designations by their names.
        self.revisions = {}
        self.traces = []

    def check_bill(self, lines):
        """Checks a bill's designations and references, and returns its paragraphs' names."""
        names, references = {}, []
        for line in filter(None, lines):
            if heading := re.fullmatch(r"Section (\d+) \(revision (\d+)\)\. Heading", line):
                section, position = heading[1], 0
                labels = self.revisions[section, heading[2]] = {}
                continue
            found = re.fullmatch(r"(\S+) (\S+) \[section (\d+\(\w+\))(, struck)?\] (\S+)", line)
            assert found and found[1] == label(position), line
            names[section + found[1]] = found[2]
            labels[found[2]] = found[1]
            references.append(found.group(3, 4, 5))
            position += 1

        present = set(names.values())
        assert len(present) == len(names)
        for cited, is_struck, meant in references:
            assert meant not in present if is_struck else names[cited] == meant, (cited, meant)
        return present

    def check_final_bill(self, lines):
        assert self.check_bill(lines) == self.names
        cited = {words[1]: words[-1] for words in map(str.split, filter(None, lines))}
        assert self.replaced
        assert all(cited[name] == self.replaced[name] for name in self.names & self.replaced.keys())

    def check_traces(self):
        """Checks each trace against any fetch of the revision that it ends at, and counts those."""
        traces = [trace for trace in self.traces if trace[:2] in self.revisions]
        assert traces
        for section, revision, lines in traces:
            for position in range(PARAGRAPHS):
                now = self.revisions[section, revision].get(f"P{section}.{position}")
                fate = f"is now {now}" if now else "was struck in revision "
                assert lines[position].startswith(f"  {label(position)} {fate}"), lines[position]
        return len(traces)


# Each kind of stream has its `lines`, and checks the answer to the one at an index.


class PlainCommittee:
    """Strikes and inserts, working back from a section's end, so that many drafts stay good."""

    prefix, refusal = "", r"refused: can't find section.*"

    def __init__(self, number):
        self.lines, self.names, self.applied = [], [], 0
        for index in range(AMENDMENTS):
            section = rng.randrange(SECTIONS)
            position = (AMENDMENTS - 1 - index) * PARAGRAPHS // AMENDMENTS
            if rng.random() < 0.5:
                name, instruction = f"P{section}.{position}", f"strike {label(position)}"
            else:
                name = f"N{number}.{index}"
                instruction = f'insert after {label(position)} "{paragraph(name)}"'
            self.lines.append(f"{self.prefix}in section {section}, {instruction}")
            self.names.append(name)

    def check(self, ledger, index, verdict, _rest):
        if not verdict.startswith("applied"):
            assert re.fullmatch(self.refusal, verdict), verdict
            return
        self.applied += 1
        if (name := self.names[index]).startswith("P"):
            ledger.names.remove(name)  # This fails if a paragraph is struck twice.
        else:
            ledger.names.add(name)


class ConformingCommittee(PlainCommittee):
    """Drafts the same way, but is only refused for a paragraph that has been struck."""

    prefix, refusal = "conform ", r"refused: .* of revision 0 was struck in revision \d+"


class ReplacingCommittee:
    """Replaces the reference in each target. Only one committee can change each."""

    refusal = r"refused: \S+ \S+ of revision 0 (was struck|doesn't now say).*"

    def __init__(self, targets):
        self.lines, self.replacements = [], []
        for target in targets:
            designation, name, section, old = target.groups()
            new = paragraph(name)
            instruction = f'replace "{name} {old}" with "{new}" in {designation}'
            if (cited := re.match(r"\[section (\d+)", old)[1]) != section:
                instruction += f"; citing section {cited}"
            self.lines.append(f"conform in section {section}, {instruction}")
            self.replacements.append((name, old.split()[-1], new.split()[-1]))

    def check(self, ledger, index, verdict, _rest):
        name, old, new = self.replacements[index]
        if not verdict.startswith("applied"):
            assert re.fullmatch(self.refusal, verdict), verdict
        elif new != old:  # Words that are replaced with themselves are still there for another.
            assert name not in ledger.replaced, name
            ledger.replaced[name] = new


class Reader:
    lines = ["fetch bill", *(f"trace section {n}" for n in range(20))] * FETCHES

    def check(self, ledger, index, verdict, rest):
        if self.lines[index] == "fetch bill":
            assert verdict == "fetched", verdict
            ledger.check_bill(line[2:] for line in rest)
        else:
            traced = re.fullmatch(r"traced: section (\d+) from revision 0 to (\d+)", verdict)
            assert traced, verdict
            ledger.traces.append((traced[1], traced[2], rest))


def run_session(bill, streams):
    """Returns the answers and the final bill's lines. A stream's file is named for its index."""
    for name, lines in [("bill", bill), *enumerate(stream.lines for stream in streams)]:
        with open(str(name), "w") as file:
            file.write("".join(line + "\n" for line in lines))
    run = subprocess.run(
        [os.environ["PROGRAM"], "bill", *map(str, range(len(streams))), "--out", "final"],
        env={**os.environ, "STET_CORES": "8"}, capture_output=True, text=True, timeout=300,
    )
    assert (run.returncode, run.stderr) == (1, ""), run.stderr
    with open("final") as final:
        return re.split(r"\n(?=\S)", run.stdout), final.read().split("\n")


def check_answers(ledger, streams, answers):
    """Has each stream check its own answers. Every line has to get just one."""
    unanswered = {
        f"{name}:{index + 1}": (stream, index)
        for name, stream in enumerate(streams)
        for index in range(len(stream.lines))
    }
    for answer in answers:
        first, *rest = answer.split("\n")
        source, verdict = first.split(": ", 1)
        stream, index = unanswered.pop(source)
        stream.check(ledger, index, verdict, rest)
    assert not unanswered


def main():
    bill = introduced_bill()
    plain = [PlainCommittee(n) for n in range(PLAIN_COMMITTEES)]
    conforming = [ConformingCommittee(len(plain) + n) for n in range(CONFORMING_COMMITTEES)]

    # These go for the same references in the same order.
    paragraphs = filter(None, (re.fullmatch(r"(\S+) (P(\d+)\S+) (.+)", line) for line in bill))
    targets = rng.sample(list(paragraphs), AMENDMENTS)
    replacing = [ReplacingCommittee(targets) for _ in range(REPLACING_COMMITTEES)]

    streams = plain + conforming + replacing + [Reader() for _ in range(READERS)]
    answers, final = run_session(bill, streams)
    ledger = Ledger()
    check_answers(ledger, streams, answers)
    ledger.check_final_bill(final)
    traces = ledger.check_traces()

    applied = sum(committee.applied for committee in plain)
    conformed = sum(committee.applied for committee in conforming)
    assert applied >= SECTIONS and conformed >= SECTIONS, (applied, conformed)
    print(f"{applied} amendments were applied as drafted, and {conformed} were conformed")
    print(f"{len(ledger.replaced)} references were replaced")
    print(f"{READERS * FETCHES} fetched bills and {traces} traces were checked")


main()
