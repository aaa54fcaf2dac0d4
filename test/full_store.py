#!/usr/bin/env python3
"""Fills the store's memory, and checks that any run can still be deleted to make room."""
import itertools

from harness import Member, Server
from shapes import SHAPES


def sweep(step_count):
    settings = {f"p{i}": 1 for i in range(30)}
    return [{"name": f"s{i}", "settings": settings} for i in range(step_count)]


def fill(members):
    """Records ever smaller runs until the store takes no more. One member's quota isn't enough."""
    for step_count in (3_000, 300, 30):
        run = {"title": "filler", "steps": sweep(step_count)}
        statuses = (member.open("POST", "/runs", run).status for member in itertools.cycle(members))
        refusal = next(status for status in statuses if status != 201)
    assert refusal == 507, refusal


with Server(STET_MEMORY="1G"):
    author, others = Member("ann"), [Member(name) for name in ("bo", "cy", "di")]
    digest = author.upload(b"1")
    runs = {shape.__name__: author.record(shape(digest)) for shape in SHAPES}
    runs["sweep"] = author.record(sweep(10_000))
    statuses = {}
    for name, run in runs.items():
        fill(others)
        statuses[name] = author.open("DELETE", f"/runs/{run}").status
    assert set(statuses.values()) == {204}, statuses

    fill(others)
    author.call("DELETE", f"/files/{digest}", status=204)
