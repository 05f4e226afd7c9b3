#!/usr/bin/env python3
"""Starts the built server on data that was saved before there were specimens.

That version wrote before_specimens.tar.gz. WH-1 to WH-3 are pieces 1 to 3. WH-1 was split into 4, 5
and 6, and 4 was joined to WH-2, which made bone 7. A proposal to join 5 to WH-3 is waiting.
"""
from built_server import running_lab


def check(lab, expected_rows):
    totals = [lab.call("pieces/detail", id=piece)["labor"]["total"] for piece in range(1, 8)]
    assert totals == [10, 4, 1.5, 12, 10, 10, 17]
    overview = lab.call("costs/list")
    assert [(it["name"], it["block_count"], it["hours"]) for it in overview["rows"]] == expected_rows
    assert overview["total"] == 18.5


with running_lab(archive="before_specimens.tar.gz") as lab:
    check(lab, [("No specimen", 3, 18.5)])
    heirs = lab.call("costs/of_specimen", id=0)["heirs"]
    assert [(it["piece"]["id"], it["portion"]) for it in heirs] == [(3, 1.5), (5, 3.34), (6, 3.33), (7, 10.33)]

    # The old join ties WH-1 to WH-2.
    lab.move([2], lab.call("specimens/create", name="Dorudon A"))
    lab.restart()
    check(lab, [("Dorudon A", 2, 17), ("No specimen", 1, 1.5)])
    [card] = lab.call("review/waiting", piece=None)
    assert card["intake"] == {"blocks": "WH-3", "into": {"id": 1, "name": "Dorudon A"}}
