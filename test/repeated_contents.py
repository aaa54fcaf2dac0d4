#!/usr/bin/env python3
"""Checks that contents which many steps write are compared about as quickly as if one wrote them."""
import time

from harness import Member, Server


def seconds_to_compare(member, digests, step_count):
    original, rerun = (
        member.record([{"name": f"task {i}", "outputs": {f"{i}/table.csv": digest}} for i in range(step_count)])
        for digest in digests
    )
    began = time.monotonic()
    report = member.compare(original, rerun, tolerance={"relative": 1e-3})
    assert list(report["results"].values()) == ["close"] * step_count
    return time.monotonic() - began


with Server():
    member = Member("ann")
    digests = [member.upload(number * 1_000_000) for number in (b"0.12345\n", b"0.12346\n")]
    one, many = (seconds_to_compare(member, digests, step_count) for step_count in (1, 1_000))
    assert many < 10 * one + 5, f"one step took {one:.1f} s, and 1,000 took {many:.1f} s"
