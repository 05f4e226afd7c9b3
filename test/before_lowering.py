#!/usr/bin/env python3
"""Starts the built server on data that was saved before entries could be lowered.

That version wrote before_lowering.tar.gz. Its curator logged three entries on WH-1, one of them in the
year 1027, struck out another, and split the block into pieces 2 and 3.
"""
from built_server import running_lab


def entries(lab):
    lines = lab.call("ledger/of_piece", id=2)
    assert {(it["who"], it["method"], it["note"]) for it in lines} == {("Curator", "Acid bath", "Bath")}
    return [(it["day"], it["hours"], it["counted"], it["lowerings"], it.get("strike")) for it in lines]


def total(lab):
    return lab.call("pieces/detail", id=2)["labor"]["total"]


STRUCK = ("2026-12-02", 4, 0, [], "Struck out by Curator: Wrong block")

with running_lab(archive="before_lowering.tar.gz") as lab:
    assert entries(lab) == [STRUCK, ("2026-12-01", 20, 20, [], None), ("1027-01-05", 8, 8, [], None)]
    assert total(lab) == 28
    assert len(lab.call("ledger/of_month", asked="1027-01")["lines"]) == 1

    lab.call("hours/lower", id=1, number=1, shown=20, hours=2, reason="Typo")
    lab.call("hours/lower", id=1, number=3, shown=8, hours=5, reason="Typo")
    assert total(lab) == 7
    lab.call("hours/strike", id=1, number=3, shown=5, reason="Too old")

    lab.restart()
    assert total(lab) == 2
    assert entries(lab) == [
        STRUCK,
        ("2026-12-01", 20, 2, ["Lowered to 2 h by Curator: Typo"], None),
        ("1027-01-05", 8, 0, ["Lowered to 5 h by Curator: Typo"], "Struck out by Curator: Too old"),
    ]
