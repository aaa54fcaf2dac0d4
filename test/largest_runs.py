#!/usr/bin/env python3
"""Sends runs of the largest size, in several shapes, through each route that reads one."""
import json
import time

from harness import Member, Server
from shapes import MAX_RECORD_BYTES, MAX_STEPS, SHAPES, one_setting

with Server():
    member = Member("ann")
    digests = [member.upload(b"1"), member.upload(b"9")]
    for shape in SHAPES:
        began = time.monotonic()
        steps = shape(digests[0])
        assert len(json.dumps(steps, separators=(",", ":"))) > 0.9 * MAX_RECORD_BYTES, shape
        original, rerun = (member.record(shape(digest)) for digest in digests)
        assert len(member.call("GET", f"/runs/{original}")["steps"]) == len(steps)

        result = list(steps[-1]["outputs"])[-1]
        assert len(member.call("GET", f"/runs/{original}/lineage?name={result}")["steps"]) == len(steps)

        report = member.compare(original, rerun, tolerance={"absolute": 1})
        assert report["earliest"] == [steps[0]["name"]] and report["results"][result] == "different"
        assert all(step["reaches_results"] for step in report["steps"])
        assert member.open("GET", report["steps"][0]["original"]["kit"]["url"]).read().endswith(bytes(1024))

        for run in (original, rerun):
            member.call("DELETE", f"/runs/{run}", status=204)
        print(f"{shape.__name__}: {time.monotonic() - began:.1f} s")

    too_many = [{"name": str(i)} for i in range(MAX_STEPS + 1)]
    member.call("POST", "/runs", {"title": "too many", "steps": too_many}, 400)

    # Sixteen of these fit in a member's 64 MiB, and deleting one makes room again.
    kept = [member.record(one_setting(digests[0])) for _ in range(16)]
    refusal = member.call("POST", "/runs", {"title": "a run", "steps": one_setting(digests[0])}, 403)
    assert refusal["error"] == "over_quota"
    member.call("DELETE", f"/runs/{kept[0]}", status=204)
    member.record(one_setting(digests[0]))
