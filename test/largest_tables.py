#!/usr/bin/env python3
"""Compares tables of the largest size, in which every cell is on the edge of its tolerance."""
import os
import shutil
import sys
import time
from concurrent.futures import ThreadPoolExecutor

from harness import Member, Server

MAX_FILE_BYTES = 1 << 30
ROWS = MAX_FILE_BYTES // 32 - 1


def record(member, row, last_row):
    def chunks():
        yield b"estimate,p".ljust(31, b"_") + b"\n"
        for done in range(0, ROWS - 1, 1 << 15):
            yield row * min(1 << 15, ROWS - 1 - done)
        yield last_row

    return member.record([{"name": "make", "outputs": {"t": member.upload(chunks(), MAX_FILE_BYTES)}}])


if shutil.disk_usage(".").free < 6 * MAX_FILE_BYTES:
    with open(os.environ["SKIP_FILE"], "w") as reason:
        reason.write("it needs 6 GiB of free disk, with the other scripts")
    sys.exit()

with Server(STET_MEMORY="2G"), ThreadPoolExecutor() as pool:
    member = Member("ann")
    original = record(member, b"1234567.890,1.000000000000e-120\n", b"1234567.890,1.000000000000e-120\n")
    rerun = record(member, b"1234567.891,1.000001000000e-120\n", b"1234567.893,1.000001000000e-120\n")

    began = time.monotonic()
    table = {"columns": {"estimate": {"absolute": 0.001}}}
    comparison = pool.submit(member.compare, original, rerun, tolerance={"relative": 1e-6}, tables={"t": table})
    while not comparison.done():
        asked = time.monotonic()
        member.call("GET", "/runs")
        assert time.monotonic() - asked < 5, "the comparison held up another request"
        time.sleep(0.2)
    print(f"compared {ROWS:,} rows in {time.monotonic() - began:.0f} s")

    found = comparison.result()["table_checks"]["t"]
    estimate, p = found["columns"].values()
    assert found["rows"]["paired"] == estimate["changed"] == p["changed"] == ROWS
    assert (estimate["failed"], estimate["first_failure"]["line"], estimate["gap"]["absolute"]) == (1, ROWS + 1, 0.003)
    assert (p["failed"], p["gap"]) == (0, {"absolute": 1e-126, "relative": 1e-6})
