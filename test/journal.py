#!/usr/bin/env python3
"""Kills sessions on real threads, and checks that each answer still holds once they're resumed."""
import os
import re
import resource
import subprocess

PROGRAM, SECTIONS, COMMITTEES, AMENDMENTS = os.environ["PROGRAM"], 20, 8, 200
ENV = {**os.environ, "STET_CORES": "8"}


def start(*arguments, journal="log", **options):
    return subprocess.Popen(
        [PROGRAM, "bill", *arguments, "--journal", journal],
        env=ENV, stdout=subprocess.PIPE, stderr=subprocess.PIPE, text=True, **options,
    )


def write_streams(session):
    """Each amendment puts its own stream and line first in a section."""
    streams = [f"s{session}c{committee}" for committee in range(COMMITTEES)]
    for stream in streams:
        with open(stream, "w") as file:
            for line in range(1, AMENDMENTS + 1):
                print(f'in section {line % SECTIONS}, insert first "{stream}:{line}"', file=file)
    return streams


def check(output):
    """Checks that revision n of each section is still made by the amendment that was told so."""
    resumed = start()
    text, errors = resumed.communicate(timeout=60)
    assert (resumed.returncode, errors) == (0, ""), errors
    names = [re.findall(r"^\(\w+\) (\S+)$", part, re.M)[::-1] for part in text.split("\n\n")]
    answers = re.findall(r"^(\S+): applied: section (\d+) revision (\d+)\n", output, re.M)
    for name, section, revision in answers:
        assert names[int(section)][int(revision) - 1] == name, name
    return len(answers)


with open("bill", "w") as file:
    file.write("".join(f"Section {section}. Heading\n" for section in range(SECTIONS)))

output = ""
for session, count in enumerate([1, 10, 100, 300]):
    worker = start("-", *write_streams(session), stdin=subprocess.PIPE)
    output += "".join(worker.stdout.readline() for _ in range(count))
    worker.kill()
    output += worker.stdout.read()
    worker.wait()
    assert check(output) >= count

# A journal that can't grow ends the session, even while other streams are waiting for input.
os.mkfifo("unopened")
limit = os.path.getsize("log") + 2000
worker = start(
    "-", "unopened", *write_streams("full"), stdin=subprocess.PIPE,
    preexec_fn=lambda: resource.setrlimit(resource.RLIMIT_FSIZE, (limit, limit)),
)
assert worker.wait(timeout=60) == 3 and "journal" in worker.stderr.read()
output += worker.stdout.read()
check(output)

# A session has its journal until it ends. This one's final bill is too long to fit in the pipe.
os.link("log", "alias")
worker = start("-", stdin=subprocess.PIPE)
worker.stdin.write(f'in section 0, insert first "{"x" * 2_000_000}"\n')
worker.stdin.close()
assert "applied" in worker.stdout.readline() and worker.stdout.readline().startswith("Section 0")
for name in ["log", "alias"]:
    second = start(journal=name)
    errors = second.communicate(timeout=60)[1]
    assert second.returncode == 2 and f"journal {name} is in use" in errors, errors
worker.stdout.read()
assert worker.wait(timeout=60) == 0
print(f"{check(output)} answers were checked")
