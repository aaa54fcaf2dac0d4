#!/usr/bin/env python3
"""Compares tables at each of their limits, and checks that those just beyond are refused."""
import json

from harness import Member, Server

MIB = 1 << 20
MAX_ROW_BYTES, MAX_COLUMNS, MAX_KEYED_ROWS, MAX_KEYED_BYTES = 16 * MIB, 200_000, 2_000_000, 128 * MIB


def ask(texts, description={}, names=("t",)):
    original, rerun = (
        member.record([{"name": "a", "outputs": dict.fromkeys(names, member.upload(text))}]) for text in texts
    )
    question = {"original": original, "reproduction": rerun, "tables": dict.fromkeys(names, description)}
    reply = member.open("POST", "/compare", question | {"tolerance": {"absolute": 0.001}})
    return reply.status, json.load(reply)


def entry(*case):
    status, report = ask(*case)
    assert status == 200, report
    return report["table_checks"]["t"]


def check_is_refused(words, *case):
    status, reply = ask(*case)
    assert (status, reply.get("error")) == (422, "table_too_large"), (status, str(reply)[:300])
    assert words in reply["message"] and reply["field"].startswith("tables."), reply


def wide(count, cell):
    return b",".join(b"c%d" % i for i in range(count)) + b"\n" + b",".join([cell] * count)


def keyed(ids, width, cell=b"1"):
    """Each row takes `width` bytes, nearly all of them in its key."""
    return b"id,v\n" + b"".join(b"%0*d,%s\n" % (width - 2 - len(cell), i, cell) for i in ids)


def long_failures(count, letter):
    """Each column fails in its own row, with a cell of 4 MiB."""
    rows = (b"," * i + letter * (4 * MIB) + b"," * (count - 1 - i) for i in range(count))
    return b"\n".join([b",".join(b"c%d" % i for i in range(count)), *rows])


with Server(STET_MEMORY="2G"):
    member = Member("ann")

    longest = b"a" * (MAX_ROW_BYTES - 1)
    assert entry([b"x\n" + longest, b"x\nb"])["columns"]["x"]["first_failure"]["original"] == longest.decode()
    check_is_refused("16 MiB", [b"x\nb", b"x\na" + longest])

    # What's bad is reported as bad however long it is, and a comment has no limit.
    for row, reason in [(b'"' + longest * 2, "broken_quoting"), (longest * 2 + b"\0", "zero_byte"),
                        (b"," * 2 * MAX_ROW_BYTES, "wrong_length")]:
        assert entry([b"x\n1", b"x\n" + row])["problem"] == {"side": "reproduction", "line": 2, "reason": reason}
    assert entry([b"x\n1", b"#" + longest * 2 + b"\nx\n1"], {"comment": "#"})["rows"]["paired"] == 1

    assert len(entry([wide(MAX_COLUMNS, b"1.5"), wide(MAX_COLUMNS, b"2.25")])["columns"]) == MAX_COLUMNS
    check_is_refused("200000 columns", [wide(MAX_COLUMNS + 1, b"1"), b"x"])
    check_is_refused("200000 columns", [wide(MAX_COLUMNS, b"1"), wide(MAX_COLUMNS, b"1").upper()])
    check_is_refused("200000 columns", [wide(1_000, b"1"), wide(1_000, b"2")], {}, [f"t{i}" for i in range(201)])

    assert len(entry([long_failures(7, b"a"), long_failures(7, b"b")])["columns"]) == 7
    for count, letters in [(40, b"ab"), (7, b"\x01\x02"), (7, b"\xfe\xff")]:
        check_is_refused("64 MiB", [long_failures(count, bytes([letter])) for letter in letters])

    # A key takes the most memory when no row pairs.
    by_id, width = {"key": ["id"]}, MAX_KEYED_BYTES // MAX_KEYED_ROWS
    rows = entry([keyed(range(side, 2 * MAX_KEYED_ROWS, 2), width) for side in (0, 1)], by_id)["rows"]
    assert rows["only_in_original"] == rows["only_in_reproduction"] == MAX_KEYED_ROWS
    check_is_refused("for a key", [keyed(range(MAX_KEYED_ROWS + 1), 10), b"id,v"], by_id)
    check_is_refused("for a key", [b"id,v", keyed(range(129), MIB)], by_id)

    million = range(1_000_000)
    found = entry([keyed(million, 105, b"1.000"), keyed(reversed(million), 105, b"1.001")], by_id)
    assert found["rows"]["paired"] == found["columns"]["v"]["changed"] == 1_000_000
    assert found["columns"]["v"]["failed"] == 0
