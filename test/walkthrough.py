#!/usr/bin/env python3
"""Takes an author and a student through the built server, and has Python's own tar reader and exact
fractions check its archives and its arithmetic."""
import io
import json
import random
import tarfile
from fractions import Fraction

from harness import Member, Server

LONG_NAME = "données/" + "x" * 240 + ".bin"
WEIGHTS = random.Random(1).randbytes(600_000)


def record_experiment(member, raw, model):
    files = {"raw.csv": raw, "tidy.csv": b"1\n2\n", "model.txt": model, LONG_NAME: WEIGHTS}

    def digests(*names):
        return {name: member.upload(files[name]) for name in names}

    return member.record([
        {"name": "sort", "inputs": digests("raw.csv"), "outputs": digests("tidy.csv")},
        {"name": "fit", "settings": {"seed": 7}, "inputs": digests("tidy.csv", LONG_NAME), "outputs": digests("model.txt")},
    ])


def check_experiment(server, author, student):
    original = record_experiment(author, b"2\n1\n", b"slope=0.50\n")
    rerun = record_experiment(student, b"1\n2\n", b"slope=0.57\n")
    server.crash_and_restart()

    report = student.compare(original, rerun, tolerance={"absolute": 0.01})
    assert [step["verdict"] for step in report["steps"]] == ["changed_inputs", "unrepeatable"], report

    kit = student.open("GET", report["steps"][1]["original"]["kit"]["url"]).read()
    with tarfile.open(fileobj=io.BytesIO(kit)) as archive:
        unpacked = {entry.name: archive.extractfile(entry).read() for entry in archive}
    assert json.loads(unpacked.pop("step.json"))["settings"] == {"seed": 7}
    assert unpacked == {"inputs/tidy.csv": b"1\n2\n", "inputs/" + LONG_NAME: WEIGHTS}


def check_arithmetic(member):
    """Puts numbers of up to 30 digits on the edge of a tolerance, and one last digit to each side."""
    rng = random.Random(2)
    absolute, relative = 1e-7, 1e-5
    originals, reproductions, expected = {}, {}, {}
    for case in range(150):
        text = f"{rng.randrange(-10**30, 10**30) // 10**rng.randrange(30)}e{rng.randrange(-40, 10)}"
        limit = Fraction(str(absolute)) + Fraction(str(relative)) * abs(Fraction(text))
        nudge = rng.choice([-1, 0, 1])
        other = Fraction(text) * 10**50 + rng.choice([-1, 1]) * (limit * 10**50 + nudge)
        name = f"case{case}"
        originals[name] = member.upload(text.encode())
        reproductions[name] = member.upload(f"{other}e-50".encode())
        expected[name] = "different" if nudge > 0 else "close"

    runs = [member.record([{"name": "all", "outputs": files}]) for files in (originals, reproductions)]
    assert member.compare(*runs, tolerance={"absolute": absolute, "relative": relative})["results"] == expected


with Server() as server:
    author, student = Member("author"), Member("student")
    check_experiment(server, author, student)
    check_arithmetic(student)
