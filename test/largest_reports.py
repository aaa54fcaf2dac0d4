#!/usr/bin/env python3
"""Checks that two runs which were accepted can be compared, however much they differ. Each run
takes as many bytes as it may, spent on what costs a report the most. Runs with settings are
compared again, ignoring as many of those as a request can name."""
import itertools
import json
import string

from harness import Member, Server
from shapes import MAX_RECORD_BYTES, MAX_STEPS

# The shortest names that JSON doesn't escape.
LETTERS = [letter for letter in string.printable[:95] if letter not in '"\\']
NAMES = ["".join(name) for size in (1, 2, 3) for name in itertools.product(LETTERS, repeat=size)]
MAX_QUESTION_BYTES = 1 << 20


def size_of(value):
    return len(json.dumps(value, separators=(",", ":")))


def most_settings(step_count, is_paired):
    """Returns two runs that have no setting in common, and how many changes their report lists."""
    room = (MAX_RECORD_BYTES - 100) // step_count - size_of({"name": "a9999", "settings": {}})
    used = itertools.accumulate(len(name) + len('"":0,') for name in NAMES)
    names = NAMES[: sum(size <= room for size in used)]
    runs = [
        [{"name": f"{prefix}{i}", "settings": dict.fromkeys(names, value)} for i in range(step_count)]
        for value, prefix in enumerate("aa" if is_paired else "ab")
    ]
    return runs, "settings", step_count * len(names) * (1 if is_paired else 2)


def most_links(digests, letter):
    """Returns two runs whose unpaired steps each pass a difference to those of both, and how many
    links that makes. A report names the reader at each link, and JSON may take 6 bytes a letter."""
    writers, readers = 160, 310

    def run(side, digest):
        return [
            {"name": f"{side}w{i}", "outputs": {str(i): digest, f"{side}{i}": digest}} for i in range(writers)
        ] + [
            {"name": f"{side}r{i}".ljust(200, letter), "inputs": {str(j): digest for j in range(writers)}}
            for i in range(readers)
        ]

    return [run(side, digest) for side, digest in zip("ab", digests)], "passes_to", 4 * writers * readers


def most_ignored(settings):
    used = itertools.accumulate(len(name) + len('"",') for name in settings)
    return [name for name, size in zip(settings, used) if size <= MAX_QUESTION_BYTES - 200]


def check_ignoring(member, original, rerun, settings, expected):
    names = most_ignored(settings)
    steps = member.compare(original, rerun, ignore_settings=names)["steps"]
    assert sum(len(step["settings"]) for step in steps) == expected
    for step in steps:
        assert [change["name"] for change in step["settings"] if "ignored" in change] == names
        is_paired = "original" in step and "reproduction" in step
        assert step["suspect"] == (not is_paired or len(names) < len(settings))


def cases(digests):
    for step_count, is_paired in itertools.product((1, 100, 6_000, MAX_STEPS), (True, False)):
        yield f"{step_count} steps, paired={is_paired}", most_settings(step_count, is_paired)
    for letter in "n\x01":
        yield f"links to {letter!r}", most_links(digests, letter)


with Server(STET_MEMORY="2G"):
    member = Member("ann")
    refused = {}
    for case, (runs, field, expected) in cases([member.upload(b"1"), member.upload(b"9")]):
        assert size_of(runs[0]) > 0.85 * MAX_RECORD_BYTES, case
        original, rerun = (member.record(steps) for steps in runs)
        reply = member.open("POST", "/compare", {"original": original, "reproduction": rerun})
        if reply.status == 200:
            assert sum(len(step[field]) for step in json.load(reply)["steps"]) == expected, case
        else:
            refused[case] = reply.status

        if field == "settings":
            check_ignoring(member, original, rerun, runs[0][0]["settings"], expected)

        for run in (original, rerun):
            member.call("DELETE", f"/runs/{run}", status=204)
    assert not refused, refused
