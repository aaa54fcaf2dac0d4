#!/usr/bin/env python3
"""Uploads, compares and downloads files of the largest size."""
import hashlib
import http.client
import itertools
import os
import shutil
import sys
import tarfile
import time
from concurrent.futures import ThreadPoolExecutor

from harness import Member, Server

MAX_FILE_BYTES = 1 << 30


def upload_repeated(member, row):
    chunk = row * ((1 << 20) // len(row))
    return member.upload(itertools.repeat(chunk, MAX_FILE_BYTES // len(chunk)), MAX_FILE_BYTES)


def record(member, digest):
    return member.record([{"name": "make", "outputs": {"x": digest}}, {"name": "use", "inputs": {"x": digest}}])


if shutil.disk_usage(".").free < 3 * MAX_FILE_BYTES:
    with open(os.environ["SKIP_FILE"], "w") as reason:
        reason.write("it needs 3 GiB of free disk")
    sys.exit()

with Server():
    member = Member("ann")
    assert member.open("POST", "/files", b"", {"Content-Length": str(MAX_FILE_BYTES + 1)}).status == 413
    digests = [upload_repeated(member, row) for row in (b"0.12345,9876.51\n", b"0.12346,9876.52\n")]
    original, rerun = (record(member, digest) for digest in digests)

    began = time.monotonic()
    assert member.compare(original, rerun, tolerance={"relative": 1e-3})["outcome"] == "within_tolerance"
    print(f"compared 134 million numbers in {time.monotonic() - began:.0f} s")

    assert hashlib.file_digest(member.open("GET", f"/files/{digests[0]}"), "sha256").hexdigest() == digests[0]
    with tarfile.open(fileobj=member.open("GET", f"/runs/{original}/steps/1/kit"), mode="r|") as archive:
        unpacked = {entry.name: hashlib.file_digest(archive.extractfile(entry), "sha256") for entry in archive}
    assert unpacked["inputs/x"].hexdigest() == digests[0]

    # A comparison that has opened a file finishes, even if the run and the file are then deleted.
    with ThreadPoolExecutor() as pool:
        comparison = pool.submit(member.compare, original, rerun, tolerance={"relative": 1e-3})
        time.sleep(1)
        member.call("DELETE", f"/runs/{rerun}", status=204)
        member.call("DELETE", f"/files/{digests[1]}", status=204)
        assert comparison.result()["outcome"] == "within_tolerance"

    # An upload that's abandoned halfway leaves nothing behind.
    connection = http.client.HTTPConnection("127.0.0.1", int(os.environ["PORT"]))
    connection.request("POST", "/files", bytes(1 << 24), member.headers | {"Content-Length": str(1 << 25)})
    connection.close()
    deadline = time.monotonic() + 30
    while len(os.listdir("data/files")) != 1:
        assert time.monotonic() < deadline, os.listdir("data/files")
        time.sleep(0.1)
