#!/usr/bin/env python3
"""Gives the built server some years of work, restarts it, and checks the totals on its screens.

Each whale comes in many blocks. A fragment of each block is joined to its spine, which is split and
rejoined every time, so the routes back to the first block double with each one.
"""
from built_server import running_lab

WHALES, BLOCKS_PER_WHALE, ENTRIES_PER_PIECE = 30, 30, 6


def prepare_whale(lab, whale):
    """Returns its finished spine."""
    spine = None
    for number in range(BLOCKS_PER_WHALE):
        block = lab.add_block(f"W{whale}-{number}")
        lab.work_on(block, ENTRIES_PER_PIECE)
        vertebra, rib = lab.call("bench/split", id=block, names=["Vertebra", "Rib"])
        lab.work_on(vertebra, ENTRIES_PER_PIECE)
        lab.work_on(rib, ENTRIES_PER_PIECE)
        if number > 0:
            lab.finish(rib)
            halves = lab.call("bench/split", id=spine, names=["Front", "Back"])
            spine = lab.join(vertebra, halves)
        else:
            spine = vertebra
            lab.move([block], lab.call("specimens/create", name=f"Whale {whale}"))
    lab.finish(spine)
    return spine


def check(lab, spines):
    # A spine has the hours of each block and each vertebra, but not those of the ribs.
    spine_hours = BLOCKS_PER_WHALE * 2 * ENTRIES_PER_PIECE
    bones = lab.timed("bones/list")
    assert len(bones) == WHALES * BLOCKS_PER_WHALE
    for bone in bones:
        expected = spine_hours if bone["id"] in spines else 2 * ENTRIES_PER_PIECE
        assert bone["labor"] == expected, bone

    # Only the rib of each whale's first block was left open.
    unfinished = {block["number"] for block in lab.timed("blocks/list") if block["unfinished"]}
    assert unfinished == {f"W{whale}-0" for whale in range(WHALES)}
    assert len(lab.timed("board/cards")["open"]) == WHALES

    # The joins have brought each whale's other blocks into its specimen.
    whale_hours = BLOCKS_PER_WHALE * 3 * ENTRIES_PER_PIECE
    rows = [(it["block_count"], it["hours"]) for it in lab.timed("costs/list")["rows"]]
    assert rows == [(BLOCKS_PER_WHALE, whale_hours)] * WHALES + [(0, 0)]
    for bone in bones:
        # A block's hours are halved between its rib and the spine.
        assert bone["portion"] == 1.5 * ENTRIES_PER_PIECE * (BLOCKS_PER_WHALE if bone["id"] in spines else 1)

    assert len(lab.timed("ledger/of_piece", id=spines[0])) == spine_hours


with running_lab() as lab:
    spines = [prepare_whale(lab, whale) for whale in range(WHALES)]
    lab.restart()
    check(lab, spines)
