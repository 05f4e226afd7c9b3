#!/usr/bin/env python3
"""Checks that someone can be demoted and disabled, however much they've piled on their bench.

The store refuses a change of over 64 MiB, and these pieces come to more than that. Their block
can still be moved to a specimen. They also have as many invitations out as one change withdraws.
"""
from built_server import running_lab

PIECES, LONGEST_NAME = 150_000, "🐋" * 100

with running_lab("vandal@example.com") as lab:
    vandal = lab.call("account/me")["id"]
    pieces = [lab.add_block("A")]
    while len(pieces) < PIECES:
        pieces += lab.call("bench/split", id=pieces.pop(0), names=[LONGEST_NAME] * 50)

    lab.move([1], lab.call("specimens/create", name="Flood"))
    assert lab.timed("costs/list")["rows"][0]["open_count"] == len(pieces)
    assert lab.timed("costs/of_piece", id=pieces[-1])["animal"]["name"] == "Flood"

    for number in range(1_000):
        name, email = f"{number}{LONGEST_NAME}"[:100], f"guest{number}@example.com"
        lab.call("people/invite", name=name, email=email, role="curator")

    lab.restart()
    lab.timed("people/set_role", id=vandal, role="researcher")
    lab.timed("people/set_disabled", id=vandal, is_disabled=True)
    [person] = [it for it in lab.call("people/list") if it["may_change"]]
    assert (person["role"], person["is_disabled"]) == ("researcher", True), person
    assert lab.seen(pieces[0])["status"] == "unassigned"

    # If they're let back in, they can log late hours on what was taken from them.
    lab.call("people/set_disabled", id=vandal, is_disabled=False)
    lab.call("people/set_role", id=vandal, role="preparator")
    lab.sign_in("vandal@example.com")
    lab.work_on(pieces[0], 1)
    assert lab.timed("pieces/detail", id=pieces[0])["labor"]["own"] == 1
