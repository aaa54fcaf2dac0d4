#!/usr/bin/env python3
"""Checks that numbers on the edge of a tolerance are compared about as quickly as those well inside it."""
import ctypes
import random
import time

from harness import Member, Server

FILE_BYTES = 2 << 20
rng = random.Random(1)


def cpu_seconds(process):
    """Other scripts run beside this one, so the time that has passed would say little."""
    clock = ctypes.c_int()
    assert ctypes.CDLL(None).clock_getcpuclockid(process.pid, ctypes.byref(clock)) == 0
    return time.clock_gettime(clock.value)


def record(member, pairs):
    """Records two runs that wrote the pairs' two sides, over and over, in 100 columns."""
    header = ",".join(f"c{i}" for i in range(100)) + "\n"
    blocks = ["".join(",".join(side[at:at + 100]) + "\n" for at in range(0, len(side), 100)) for side in zip(*pairs)]
    count = FILE_BYTES // len(blocks[1])
    return [member.record([{"name": "a", "outputs": {"t": member.upload((header + block * count).encode())}}]) for block in blocks]


def check(server, member, pairs, roomy, edges, tables={}):
    runs = record(member, pairs)
    tolerances = [roomy, *edges]
    times = [[] for _ in tolerances]
    for _ in range(7):
        for tolerance, taken in zip(tolerances, times):
            began = cpu_seconds(server.process)
            assert member.compare(*runs, tolerance=tolerance, tables=tables)["results"]["t"] == "close", (pairs[0], tolerance)
            taken.append(cpu_seconds(server.process) - began)

    for tolerance, taken in zip(edges, times[1:]):
        ratio = min(taken) / min(times[0])
        assert ratio <= 2, f"{pairs[0]} and the like took {ratio:.1f} times as long under {tolerance} as under {roomy}"


def draw(low, high):
    return [rng.randrange(low, high) for _ in range(10_000)]


def check_usual_cases(server, member):
    counts = [(f"{n}", f"{n}.0") for n in (n if rng.random() < 0.05 else 0 for n in draw(1, 31))]
    edges = [{"relative": 1e-9}, {}, {"relative": 1e-9, "absolute": 1e-300}]
    check(server, member, counts, {"relative": 1e-9, "absolute": 1e-30}, edges)

    pixels = [(f"{n}", f"{n + rng.randrange(2)}") for n in draw(0, 255)]
    check(server, member, pixels, {"absolute": 1.001}, [{"absolute": 1}])

    prices = [(f"{n / 100:.2f}", f"{(n + rng.randrange(2)) / 100:.2f}") for n in draw(0, 100_000)]
    check(server, member, prices, {"absolute": 0.0101}, [{"absolute": 0.01}])


with Server() as server:
    member = Member("ann")
    check_usual_cases(server, member)
