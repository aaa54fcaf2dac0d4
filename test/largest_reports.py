#!/usr/bin/env python3
"""Checks that two runs which were accepted can be compared, however much they differ."""
from harness import Member, Server
from shapes import MAX_STEPS

with Server():
    member = Member("ann")
    original, rerun = (
        member.record([{"name": f"s{i}", "settings": {f"p{j}": value for j in range(35)}} for i in range(MAX_STEPS)])
        for value in (0, 1)
    )
    assert [len(step["settings"]) for step in member.compare(original, rerun)["steps"]] == [35] * MAX_STEPS
