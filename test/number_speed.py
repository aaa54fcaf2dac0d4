#!/usr/bin/env python3
"""Checks that numbers on the edge of a tolerance are compared about as quickly as those well inside it."""
import ctypes
import itertools
import random
import statistics
import time
from decimal import Decimal

from harness import Member, Server

FILE_BYTES = 2 << 20
rng = random.Random(1)


def cpu_seconds(process):
    """Other scripts run beside this one, so the time that has passed would say little."""
    clock = ctypes.c_int()
    assert ctypes.CDLL(None).clock_getcpuclockid(process.pid, ctypes.byref(clock)) == 0
    return time.clock_gettime(clock.value)


def record(member, pairs):
    """Records two runs that wrote the pairs' two sides, over and over, in 100 columns."""
    header = ",".join(f"c{i}" for i in range(100)) + "\n"
    blocks = ["".join(",".join(side[at:at + 100]) + "\n" for at in range(0, len(side), 100)) for side in zip(*pairs)]
    count = FILE_BYTES // len(blocks[1])
    return [member.record([{"name": "a", "outputs": {"t": member.upload((header + block * count).encode())}}]) for block in blocks]


def check(server, member, pairs, roomy, edges, tables={}):
    runs = record(member, pairs)
    tolerances = [roomy, *edges]
    times = [[] for _ in tolerances]
    for _ in range(9):
        for tolerance, taken in zip(tolerances, times):
            began = cpu_seconds(server.process)
            assert member.compare(*runs, tolerance=tolerance, tables=tables)["results"]["t"] == "close", (pairs[0], tolerance)
            taken.append(cpu_seconds(server.process) - began)

    for tolerance, taken in zip(edges, times[1:]):
        # A machine's speed comes and goes, so each time is set against the one taken just before.
        ratio = statistics.median(edge / usual for edge, usual in zip(taken, times[0]))
        assert ratio <= 2, f"{pairs[0]} and the like took {ratio:.1f} times as long under {tolerance} as under {roomy}"


def draw(low, high):
    return [rng.randrange(low, high) for _ in range(10_000)]


def check_usual_cases(server, member):
    counts = [(f"{n}", f"{n}.0") for n in (n if rng.random() < 0.05 else 0 for n in draw(1, 31))]
    edges = [{"relative": 1e-9}, {}, {"relative": 1e-9, "absolute": 1e-300}]
    check(server, member, counts, {"relative": 1e-9, "absolute": 1e-30}, edges)

    pixels = [(f"{n}", f"{n + rng.randrange(2)}") for n in draw(0, 255)]
    check(server, member, pixels, {"absolute": 1.001}, [{"absolute": 1}])

    prices = [(f"{n / 100:.2f}", f"{(n + rng.randrange(2)) / 100:.2f}") for n in draw(0, 100_000)]
    check(server, member, prices, {"absolute": 0.0101}, [{"absolute": 0.01}])


def check_every_edge(server, member):
    """Each kind of edge, in each notation, as text and as a table, and beside a tiny other part of the tolerance."""
    for (notation, exponent), tables in itertools.product((("f", 0), ("f", -6), (".18e", -120)), ({}, {"t": {}})):
        unit = Decimal(1).scaleb(exponent)
        numbers = [n * 1_000 * unit for n in draw(-9_999, 9_999)]
        roomy = {"absolute": float(2 * unit), "relative": 0.002}
        for moved, edge in (
            (lambda n: n, {}),
            (lambda n: n + unit, {"absolute": float(unit)}),
            (lambda n: n + n / 1_000, {"relative": 0.001}),
            (lambda n: n + abs(n) / 1_000 + unit, {"absolute": float(unit), "relative": 0.001}),
        ):
            pairs = [(f"{n:{notation}}", f"{moved(n):+{notation}}") for n in numbers]
            check(server, member, pairs, roomy, [edge, {"absolute": 1e-300, "relative": 1e-300} | edge], tables)


with Server() as server:
    member = Member("ann")
    check_usual_cases(server, member)
    check_every_edge(server, member)
