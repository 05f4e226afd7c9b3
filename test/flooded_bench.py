#!/usr/bin/env python3
"""Checks that the pieces of a flooded bench can still be moved, and take late hours."""
from built_server import running_lab
from floods import VANDAL, flood_bench


def check_move(lab, pieces):
    lab.move([1], lab.call("specimens/create", name="Flood"))
    assert lab.timed("costs/list")["rows"][0]["open_count"] == len(pieces)
    assert lab.timed("costs/of_piece", id=pieces[-1])["animal"]["name"] == "Flood"


def check_late_hours(lab, piece):
    """Someone who is let back in can log late hours on what was taken from them."""
    vandal = lab.call("account/me")["id"]
    lab.restart()
    lab.call("people/set_role", id=vandal, role="researcher")
    for is_disabled in [True, False]:
        lab.call("people/set_disabled", id=vandal, is_disabled=is_disabled)
    lab.call("people/set_role", id=vandal, role="preparator")
    assert lab.seen(piece)["status"] == "unassigned"

    lab.sign_in(VANDAL)
    lab.work_on(piece, 1)
    assert lab.timed("pieces/detail", id=piece)["labor"]["own"] == 1


with running_lab(VANDAL) as lab:
    pieces = flood_bench(lab)
    check_move(lab, pieces)
    check_late_hours(lab, pieces[0])
