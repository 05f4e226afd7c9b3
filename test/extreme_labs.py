#!/usr/bin/env python3
"""Gives the built server families of extreme shapes, and checks that its screens still load.

The server stops a query after 10 s of work, so one whose work grows too fast fails here.
"""
from built_server import Lab


def free_bones_one_by_one(lab, count=1200):
    rest = lab.add_block("DEEP")
    for _ in range(count):
        lab.work_on(rest, 1)
        bone, rest = lab.call("bench/split", id=rest, names=["Bone", "Rest"])
        lab.finish(bone)

    # Each bone has every hour up to its own split, and shares them all with the rest.
    figures = [(bone["labor"], bone["shared"]) for bone in lab.timed("bones/list")]
    assert sorted(figures) == [(hours, hours) for hours in range(1, count + 1)]


def shatter(lab, number, count):
    """Returns that many fragments of a new block, or a few more."""
    fragments = [lab.add_block(number)]
    while len(fragments) < count:
        fragments += lab.call("bench/split", id=fragments.pop(), names=["Fragment"] * 50)
    return fragments


def propose_many_large_joins(lab, count=100):
    own, *others = shatter(lab, "WIDE", 2000)
    for left_out in range(count):
        lab.propose(own, others[:left_out] + others[left_out + 1 :])

    waiting = {card["piece"]["id"]: card["joins"] for card in lab.timed("board/cards")["open"]}
    assert waiting[own] == [f"Join {number}" for number in range(1, count + 1)]
    assert waiting[others[0]] == waiting[own][1:]


lab = Lab()
lab.start()
try:
    free_bones_one_by_one(lab)
    propose_many_large_joins(lab)
finally:
    lab.stop()
