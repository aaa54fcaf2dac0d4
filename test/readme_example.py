#!/usr/bin/env python3
"""Runs README.md's example, and checks that it prints what the page shows."""
import json
import os
import subprocess

from harness import Server, readme_blocks

COMMANDS, EXCERPT, KIT = readme_blocks("An example")


def is_part_of(excerpt, whole):
    """An excerpt may leave out an object's fields, and nothing else."""
    if isinstance(excerpt, dict):
        return all(name in whole and is_part_of(value, whole[name]) for name, value in excerpt.items())
    if isinstance(excerpt, list):
        return len(excerpt) == len(whole) and all(map(is_part_of, excerpt, whole))
    return excerpt == whole


with Server():
    commands = COMMANDS.replace("http://127.0.0.1:8080", os.environ["URL"])
    printed = subprocess.check_output(["sh", "-ec", commands], env=os.environ | {"no_proxy": "*"}, text=True)

report, end = json.JSONDecoder().raw_decode(printed)
assert is_part_of(json.loads(EXCERPT), report), printed
assert printed[end:].lstrip() == KIT, printed
