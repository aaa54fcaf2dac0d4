#!/usr/bin/env python3
"""Damages a copy after its download has begun, as a failing disk would: its size and its time stay
as they were. No wrong byte may arrive, and another member's copy has to take over if there is one."""
import http.client
import itertools
import os
import pathlib
import random

from harness import Member, Server

SIZE = 64 << 20  # more than the sockets hold, so the server is still reading when the damage comes


def damage(path):
    before = path.stat()
    with open(path, "r+b") as file:
        file.seek(-1_000_000, os.SEEK_END)
        file.write(b"damage")
    os.utime(path, ns=(before.st_atime_ns, before.st_mtime_ns))


def read_rest(reply):
    """Returns the body, and whether all of it came."""
    try:
        return reply.read(), True
    except http.client.IncompleteRead as broken:
        return broken.partial, False


with Server():
    ann, bob = Member("ann"), Member("bob")
    for seed, (use, has_spare) in enumerate(itertools.product(("download", "range", "kit"), (False, True))):
        contents = random.Random(seed).randbytes(SIZE)
        digest = ann.upload(contents)
        anns_copy = max(pathlib.Path("data/files").iterdir(), key=lambda path: path.stat().st_mtime_ns)
        run = ann.record([{"name": "use", "inputs": {"x": digest}}])
        if has_spare:
            bob.upload(contents)

        url = f"/runs/{run}/steps/0/kit" if use == "kit" else f"/files/{digest}"
        headers = {"Range": "bytes=1000-"} if use == "range" else {}
        right = ann.open("GET", url, headers=headers).read()
        assert contents[1000:] in right, use

        reply = ann.open("GET", url, headers=headers)
        damage(anns_copy)
        body, is_whole = read_rest(reply)
        assert right.startswith(body), f"a {use} gave wrong bytes"
        assert is_whole == (body == right) == has_spare, (use, has_spare)
