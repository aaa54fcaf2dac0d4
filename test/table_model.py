#!/usr/bin/env python3
"""Checks the reports on generated tables against a slow reading of README.md, which works in exact
fractions. Then it declares each reported gap as its column's tolerance."""
import json
import math
import random
import re
from collections import Counter
from fractions import Fraction

from harness import Member, Server

SIDES = ("original", "reproduction")
NUMBER = re.compile(r" *([+-]?(\d+\.?\d*|\.\d+)(([eE][+-]?|[dD][+-])\d{1,3})?) *")


def number(cell):
    found = NUMBER.fullmatch(cell)
    return Fraction(found[1].lower().replace("d", "e")) if found and len(found[1]) <= 400 else None


def read(text, table, key):
    """Returns the names and the rows with their lines, or else the line of the first problem."""
    separator = table.get("separator", ",")
    cell = re.compile(rf'"((?:[^"]|"")*+)"|(?!")((?:(?!\r\n)[^\n{separator}])*)')
    text, at, rows = text.removeprefix("\ufeff"), 0, []
    while at < len(text):
        line, whole_line = text.count("\n", 0, at) + 1, re.match(r"[^\n]*\n?", text[at:])[0]
        if whole_line in ("\n", "\r\n") or "comment" in table and whole_line.startswith(table["comment"]):
            if "\0" in whole_line:
                return line
            at += len(whole_line)
            continue
        cells = []
        while True:
            found = cell.match(text, at)
            end = found and re.match(rf"{separator}|\r?\n|\Z", text[found.end():])
            if not end or "\0" in found[0]:
                return line
            cells.append(found[2] if found[1] is None else found[1].replace('""', '"'))
            at = found.end() + end.end()
            if end[0] != separator:
                break
        names = rows[0][1] if rows else cells
        if len(cells) != len(set(names)) or not set(key) <= set(names):
            return line
        if key and any(all(row[names.index(k)] == cells[names.index(k)] for k in key) for _, row in rows[1:]):
            return line
        rows.append((line, cells))
    return (rows[0][1], [(line, dict(zip(rows[0][1], row))) for line, row in rows[1:]]) if rows else 1


def rounded_up(value):
    if value == 0:
        return 0
    unit = Fraction(10) ** (len(str(value.numerator)) - len(str(value.denominator)) - 4)
    while value > 1000 * unit:
        unit *= 10
    return math.ceil(value / unit) * unit


def column_check(cells, rule):
    """`cells` has the line and the two texts of each pair of rows."""
    if isinstance(rule, dict):
        rule = {part: Fraction(str(rule.get(part) or 0)) for part in ("absolute", "relative")}
    changed = [(line, a, b, number(a), number(b)) for line, a, b in cells if a != b]
    numbers = [(x, y) for *_, x, y in changed if None not in (x, y) and x != y]
    failed = [
        dict(zip(("line", *SIDES), (line, a, b)))
        for line, a, b, x, y in changed
        if rule != "ignore" and (None in (rule, x, y) or abs(y - x) > rule["absolute"] + rule["relative"] * abs(x))
    ]
    gap = {"absolute": rounded_up(max((abs(y - x) for x, y in numbers), default=0)), "relative": None}
    if all(x != 0 for x, _ in numbers):
        gap["relative"] = rounded_up(max((abs(y / x - 1) for x, y in numbers), default=0))
    first = {"first_failure": failed[0]} if failed else {}
    return {"tolerance": rule, "changed": len(changed), "failed": len(failed), "gap": gap} | first


def expected(texts, table, tolerance):
    """Returns the outcome, and the file's entry without its `table` or a problem's `reason`."""
    key, entries = table.get("key", []), table.get("columns", {})
    plain, keyed = ([read(text, table, by) for text in texts] for by in ([], key))
    if not any(isinstance(it, int) for it in plain) and {*key, *entries} - {*plain[0][0], *plain[1][0]}:
        return "unknown_column", None
    for side, found in zip(SIDES, keyed):
        if isinstance(found, int):
            return "problem", {"problem": {"side": side, "line": found}}

    names = [it[0] for it in keyed]
    first, second = (
        {tuple(row[k] for k in key) or i: (line, row) for i, (line, row) in enumerate(rows)} for _, rows in keyed
    )
    lone = [[own[k][0] for k in own if k not in other] for own, other in ((first, second), (second, first))]
    pairs = [(line, row, second[k][1]) for k, (line, row) in first.items() if k in second]
    rows = {"paired": len(pairs), "only_in_original": len(lone[0]), "only_in_reproduction": len(lone[1])}
    if lone[0] or lone[1]:
        rows["first_unpaired"] = {"side": SIDES[not lone[0]], "line": (lone[0] or lone[1])[0]}
    columns = {}
    for name in {*names[0], *names[1]}:
        if name in names[0] and name in names[1]:
            rule = None if name in key else entries.get(name, tolerance)
            columns[name] = column_check([(line, a[name], b[name]) for line, a, b in pairs], rule)
        else:
            columns[name] = {"only_in": SIDES[name in names[1]]}
    is_close = lone == [[], []] and all(
        entries.get(name) == "ignore" or column.get("failed") == 0 for name, column in columns.items()
    )
    return "close" if is_close else "different", {"rows": rows, "columns": columns}


def any_case(rng):
    """Returns two files, a description and a tolerance. The files mostly hold the same table."""

    def tolerance():
        parts = rng.sample(["absolute", "relative"], rng.randrange(3))
        return {part: rng.choice([0, 1e-15, 0.001, 0.1, 0.5, 1, 2e30]) for part in parts}

    def cell_pair():
        if rng.random() < 0.25:
            words = rng.choices(["", "NA", "0", " 1", "1 ", "a,b;\t", '"', 'x"', "\r", "\r\n", "\n#", "#", "é"], k=2)
            return words if rng.random() < 0.2 else [words[0]] * 2
        units = rng.randrange(10 ** rng.choice([1, 1, 3, 17, 19, 37, 45])) * rng.choice([1, 1, -1])
        exponent = rng.choice([0, -1, -3, -17, -40, 30])
        other = rng.choice([units, units + 1, units - 1, units * 2, units * 11 // 10, 0, -units])
        zeros = rng.choice([0, 0, 1, 20])
        drift = rng.choice([0] * 8 + [-25, 60])
        mark, padding = rng.choice("EdD"), rng.choice(["", "  "])
        return [f"{units}e{exponent}", f"{other}.{'0' * zeros}{mark}{exponent + drift:+}{padding}"]

    names = rng.sample(["id", "k", "x", "", "a,b"], rng.randint(1, 4))
    table = {"separator": rng.choice(",\t;")} if rng.random() < 0.5 else {}
    if rng.random() < 0.5:
        table["comment"] = rng.choice(["#", "//"])
    key = [name for name in ("k", "id") if name in names and rng.random() < 0.7]
    if key:
        table["key"] = key
    others = [name for name in names + ["typo"] * (rng.random() < 0.1) if name not in key]
    table["columns"] = {
        name: rng.choice([None, "ignore", tolerance(), tolerance()]) for name in others if rng.random() < 0.5
    }
    rows = [
        {name: [str(rng.randrange(30))] * 2 if name in key else cell_pair() for name in names}
        for _ in range(rng.randrange(6))
    ]

    def spelled(cell):
        is_quoted = re.search('^["#]|^$|[,;\t\n]', cell) or rng.random() < 0.2
        return '"' + cell.replace('"', '""') + '"' if is_quoted else cell

    def write(side):
        separator = table.get("separator", ",")
        shown = [name for name in rng.sample(names, len(names)) if rng.random() < 0.97]
        kept = [row for row in (rng.sample(rows, len(rows)) if key else rows) if rng.random() < 0.97]
        text = rng.choice(["", "", "\ufeff"])
        for cells in [shown] + [[row[name][side] for name in shown] for row in kept]:
            text += rng.choice(["", "", "", "\n", "\r\n", table["comment"] + ' "\n' if "comment" in table else ""])
            text += separator.join(map(spelled, cells)) + rng.choice(["\n", "\r\n"])
        if rng.random() < 0.15:
            at = rng.randrange(len(text))
            text = text[:at] + rng.choice(["", '"', "\0", "\r", "\n", separator]) + text[at + rng.randrange(2):]
        return text.removesuffix("\n") if rng.random() < 0.2 else text

    return [write(0), write(1)], table, rng.choice([None, tolerance(), tolerance()])


with Server():
    member, rng, seen = Member("ann"), random.Random(1), Counter()
    cases = {f"t{i}": case for i in range(2_000) if len(set((case := any_case(rng))[0])) == 2}
    for batch in (list(cases)[at:at + 20] for at in range(0, len(cases), 20)):
        outputs = ({name: member.upload(cases[name][0][side].encode()) for name in batch} for side in (0, 1))
        runs = {side: member.record([{"name": "a", "outputs": files}]) for side, files in zip(SIDES, outputs)}

        def ask(name, table, tolerance):
            question = runs | {"file_tolerances": {name: tolerance}, "tables": {name: table}}
            return json.load(member.open("POST", "/compare", question), parse_float=Fraction)

        for name in batch:
            texts, table, tolerance = cases[name]
            outcome, entry = expected(texts, table, tolerance)
            seen[outcome] += 1
            report = ask(name, table, tolerance)
            if outcome == "unknown_column":
                assert report["error"] == outcome, cases[name]
                continue
            found = report["table_checks"][name]
            assert found.pop("table") == json.loads(json.dumps(table), parse_float=Fraction), cases[name]
            found.get("problem", {}).pop("reason", None)
            assert found == entry, (cases[name], found, entry)
            assert report["results"][name] == ("close" if outcome == "close" else "different"), cases[name]

            # With its gap declared, a column fails just the cells that no tolerance would excuse.
            for part in ("absolute", "relative") if outcome != "problem" else ():
                gaps = {
                    column: {part: float(it["gap"][part])}
                    for column, it in found["columns"].items()
                    if it.get("changed") and it["gap"][part] is not None
                }
                columns = ask(name, table | {"columns": gaps}, None)["table_checks"][name]["columns"]
                _, loosest = expected(texts, table | {"columns": {}}, {"absolute": 1e300})
                assert all(columns[it]["failed"] == loosest["columns"][it]["failed"] for it in gaps), cases[name]

    print(dict(seen))
    assert len(seen) == 4 and min(seen.values()) > 30, seen
