#!/usr/bin/env python3
"""Checks that a curator can be removed, however many pieces they have."""
from built_server import running_lab
from floods import VANDAL, flood_bench, flood_invitations

MOST_WITHDRAWN = 1_000  # in one change


def check_largest_change(lab):
    """The demotion takes as many pieces and invitations as one change ever does."""
    vandal = lab.call("account/me")["id"]
    pieces = flood_bench(lab)
    flood_invitations(lab, MOST_WITHDRAWN)

    lab.restart()
    lab.timed("people/set_role", id=vandal, role="researcher")
    lab.timed("people/set_disabled", id=vandal, is_disabled=True)
    [person] = [it for it in lab.call("people/list") if it["may_change"]]
    assert (person["role"], person["is_disabled"]) == ("researcher", True), person
    assert lab.seen(pieces[0])["status"] == "unassigned"


with running_lab(VANDAL) as lab:
    check_largest_change(lab)
