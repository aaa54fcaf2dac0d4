#!/usr/bin/env python3
"""Checks that contents which many steps write are compared about as quickly as if one wrote them,
and are checked for damage just once."""
import time

from harness import Member, Server


def seconds_to_compare(member, digests, step_count):
    original, rerun = (
        member.record([{"name": f"task {i}", "outputs": {f"{i}/table.csv": digest}} for i in range(step_count)])
        for digest in digests
    )
    began = time.monotonic()
    report = member.compare(original, rerun, tolerance={"relative": 1e-3})
    assert list(report["results"].values()) == ["close"] * step_count
    return time.monotonic() - began


with Server():
    member = Member("ann")
    digests = [member.upload(number * 1_000_000) for number in (b"0.12345\n", b"0.12346\n")]
    one, many = (seconds_to_compare(member, digests, step_count) for step_count in (1, 1_000))
    assert many < 10 * one + 5, f"one step took {one:.1f} s, and 1,000 took {many:.1f} s"

    # Each of these pairs differs in its first number, so checking is most of the work.
    large = member.upload(b"0.12345\n" * 16_000_000)
    original = member.record([{"name": "a", "outputs": {str(i): large for i in range(500)}}])
    rerun = member.record([{"name": "a", "outputs": {str(i): member.upload(b"%d" % i) for i in range(500)}}])
    began = time.monotonic()
    assert member.compare(original, rerun, tolerance={"relative": 1e-3})["outcome"] == "diverged"
    assert time.monotonic() - began < 10 * one + 5, "a file was checked again for each comparison"
