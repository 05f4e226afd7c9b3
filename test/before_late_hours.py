#!/usr/bin/env python3
"""Starts the built server on data that was saved before there were late hours.

That version wrote before_late_hours.tar.gz. Its curator had WH-1 to WH-3, which are pieces 1 to 3.
They split WH-1 into 4 and 5, finished 4 and took 3 back to be assigned. WH-3 is in no specimen.
"""
from built_server import running_lab


def figures(lab):
    totals = [lab.call("pieces/detail", id=piece)["labor"]["total"] for piece in range(1, 6)]
    portions = [heir["portion"] for heir in lab.call("costs/of_specimen", id=1)["heirs"]]
    return totals, portions, [row["hours"] for row in lab.call("costs/list")["rows"]]


with running_lab(archive="before_late_hours.tar.gz") as lab:
    assert figures(lab) == ([4, 2, 1, 7, 4], [2, 5, 2], [9, 1])
    assert lab.call("board/cards")["recent"] == []

    # A piece that was on a bench at the upgrade takes late hours once it leaves.
    lab.finish(2)
    recent = lab.call("board/cards")["recent"]
    assert [it["piece"]["label"] for it in recent] == ["WH-2"]
    lab.restart()
    assert lab.call("board/cards")["recent"] == recent
    lab.work_on(2, 1)
    assert figures(lab) == ([4, 3, 1, 7, 4], [3, 5, 2], [10, 1])
