#!/usr/bin/env python3
"""Sends runs of the largest size, in several shapes, through each route that reads one."""
import json
import time

from harness import Member, Server

MAX_STEPS = 10_000
MAX_RECORD_BYTES = 4 << 20


def chain(digest):
    """The most steps, each of which reads the two before it."""
    return [
        {
            "name": f"step {i} ".ljust(120, "n"),
            "inputs": {f"f{j}": digest for j in (i - 1, i)},
            "outputs": {f"f{i + 1}": digest},
        }
        for i in range(MAX_STEPS)
    ]


def dense(digest):
    """The most links: each step reads all those before it, and has the longest name."""
    return [
        {
            "name": str(i).ljust(200, "n"),
            "inputs": {str(j): digest for j in range(i + 1)},
            "outputs": {str(i + 1): digest},
        }
        for i in range(335)
    ]


def wide(digest):
    """One step reads as many files as fit."""
    return [{"name": "a", "inputs": {str(i): digest for i in range(55_000)}, "outputs": {"end": digest}}]


def spread(digest):
    """One step writes as many files as fit, and each is compared under the tolerance."""
    return [{"name": "a", "outputs": {str(i): digest for i in range(55_000)}}]


def many_settings(digest):
    settings = {str(i): int(digest, 16) % 9 for i in range(380_000)}
    return [{"name": "a", "settings": settings, "outputs": {"end": digest}}]


def one_setting(digest):
    return [{"name": "a", "settings": {"all": [int(digest, 16) % 9] * 2_090_000}, "outputs": {"end": digest}}]


with Server():
    member = Member("ann")
    digests = [member.upload(b"1"), member.upload(b"9")]
    for shape in (chain, dense, wide, spread, many_settings, one_setting):
        began = time.monotonic()
        steps = shape(digests[0])
        assert len(json.dumps(steps, separators=(",", ":"))) > 0.9 * MAX_RECORD_BYTES, shape
        original, rerun = (member.record(shape(digest)) for digest in digests)
        assert len(member.call("GET", f"/runs/{original}")["steps"]) == len(steps)

        result = list(steps[-1]["outputs"])[-1]
        assert len(member.call("GET", f"/runs/{original}/lineage?name={result}")["steps"]) == len(steps)

        report = member.compare(original, rerun, tolerance={"absolute": 1})
        assert report["earliest"] == [steps[0]["name"]] and report["results"][result] == "different"
        assert all(step["reaches_results"] for step in report["steps"])
        assert member.open("GET", report["steps"][0]["original"]["kit"]["url"]).read().endswith(bytes(1024))

        for run in (original, rerun):
            member.call("DELETE", f"/runs/{run}", status=204)
        print(f"{shape.__name__}: {time.monotonic() - began:.1f} s")

    too_many = [{"name": str(i)} for i in range(MAX_STEPS + 1)]
    member.call("POST", "/runs", {"title": "too many", "steps": too_many}, 400)

    # Sixteen of these fit in a member's 64 MiB, and deleting one makes room again.
    kept = [member.record(one_setting(digests[0])) for _ in range(16)]
    refusal = member.call("POST", "/runs", {"title": "a run", "steps": one_setting(digests[0])}, 403)
    assert refusal["error"] == "over_quota"
    member.call("DELETE", f"/runs/{kept[0]}", status=204)
    member.record(one_setting(digests[0]))
