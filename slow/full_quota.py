#!/usr/bin/env python3
"""Fills a member's 20 GiB with files of the largest size, and downloads them as one kit, which the
server has to check before it sends anything. One is damaged and mended on the way.
It needs 22 GiB of disk. Run `stet build` first."""
import hashlib
import itertools
import os
import pathlib
import sys
import tarfile
import tempfile

PROJECT = pathlib.Path(__file__).resolve().parent.parent
sys.path.insert(0, str(PROJECT / "test"))
from harness import Member, Server

os.environ.update(PROGRAM=str(PROJECT / "tmp/main"), PORT="18080", URL="http://127.0.0.1:18080")


def upload_gibibyte(member, byte, status):
    return member.upload(itertools.repeat(bytes([byte]) * (1 << 20), 1 << 10), 1 << 30, [status])


with tempfile.TemporaryDirectory() as data, Server(DATA=data):
    ann = Member("ann")
    inputs = {str(byte): upload_gibibyte(ann, byte, 201) for byte in range(20)}
    assert ann.call("POST", "/files", b"1", 403)["error"] == "over_quota"
    kit = f"/runs/{ann.record([{'name': 'use', 'inputs': inputs}])}/steps/0/kit"

    with open(max(pathlib.Path(data, "files").iterdir(), key=os.path.getmtime), "r+b") as last:
        last.seek(-1, os.SEEK_END)
        last.write(b"!")
    assert ann.call("GET", kit, status=409)["field"] == inputs["19"]
    upload_gibibyte(ann, 19, 200)
    assert len(os.listdir(f"{data}/files")) == 20
    ann.call("POST", "/files", b"1", 403)

    with tarfile.open(fileobj=ann.open("GET", kit), mode="r|", bufsize=1 << 18) as archive:
        unpacked = {entry.name: hashlib.file_digest(archive.extractfile(entry), "sha256") for entry in archive}
    assert {name: unpacked[f"inputs/{name}"].hexdigest() for name in inputs} == inputs
