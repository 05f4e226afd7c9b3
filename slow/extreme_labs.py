#!/usr/bin/env python3
"""Gives the built server families of extreme shapes, and checks that every screen still loads.

The server stops a query after 10 s of work, so one whose work grows too fast fails here.
"""
from built_server import running_lab


def free_bones_one_by_one(lab, count=1200):
    rest = lab.add_block("DEEP")
    for _ in range(count):
        lab.work_on(rest, 1)
        bone, rest = lab.call("bench/split", id=rest, names=["Bone", "Rest"])
        lab.finish(bone)

    # Each bone has every hour up to its own split, and shares them all with the rest.
    figures = [(bone["labor"], bone["shared"]) for bone in lab.timed("bones/list")]
    assert sorted(figures) == [(hours, hours) for hours in range(1, count + 1)]
    assert len(lab.timed("board/cards")["recent"]) == count
    return rest


def shatter(lab, number, count):
    """Returns that many fragments of a new block, or a few more."""
    fragments = [lab.add_block(number)]
    while len(fragments) < count:
        fragments += lab.call("bench/split", id=fragments.pop(), names=["Fragment"] * 50)
    return fragments


def propose_many_large_joins(lab, count=100):
    own, *others = shatter(lab, "WIDE", 2000)
    for left_out in range(count):
        lab.propose(own, others[:left_out] + others[left_out + 1 :])

    waiting = {card["piece"]["id"]: card["joins"] for card in lab.timed("board/cards")["open"]}
    assert waiting[own] == [f"Join {number}" for number in range(1, count + 1)]
    assert waiting[others[0]] == waiting[own][1:]
    return own


def let_large_proposals_lapse(lab, count=100):
    own, *others, last = shatter(lab, "LAPSED", 2000)
    for left_out in range(count):
        lab.propose(own, others[:left_out] + others[left_out + 1 :] + [last])

    lab.call("bench/split", id=last, names=["Front", "Back"])
    assert lab.call("review/waiting", piece=own) == []
    return own


def chip_and_glue_back(lab, count=1200):
    rest, chips = lab.add_block("GLUED"), []
    for _ in range(count):
        lab.work_on(rest, 1)
        chip, rest = lab.call("bench/split", id=rest, names=["Chip", "Rest"])
        chips.append(chip)

    whole = lab.join(rest, chips)
    assert lab.call("pieces/detail", id=whole)["labor"] == {"total": count, "own": 0, "shared": 0}
    return whole


def pile_up_matrix(lab, count=600):
    """Each chip is glued to those before it, so every side branch leads through one long line."""
    rest, pile = lab.add_block("PILED"), None
    for _ in range(count):
        lab.work_on(rest, 1)
        chip, rest = lab.call("bench/split", id=rest, names=["Chip", "Rest"])
        pile = lab.join(chip, [pile]) if pile else chip

    assert lab.call("pieces/detail", id=rest)["labor"]["shared"] == count
    lab.finish(pile, "matrix")
    assert lab.call("pieces/detail", id=rest)["labor"] == {"total": count, "own": 0, "shared": 0}
    lab.finish(rest)
    return rest


def join_blocks_one_by_one(lab, count=600):
    whole = lab.add_block("SPINE")
    for number in range(count):
        lab.work_on(whole, 1)
        whole = lab.join(whole, [lab.add_block(f"SPINE-{number}")])

    lab.finish(whole)
    assert len(lab.call("field_records/of_piece", id=whole)) == count + 1
    return whole


def propose_many_intakes(lab, count=1000):
    """Each proposal would bring the same large family into a specimen."""
    own, *others = shatter(lab, "STRAY", 20_000)
    placed = lab.add_block("PLACED")
    lab.move([placed], lab.call("specimens/create", name="Placed"))
    for other in others[:count]:
        lab.propose(placed, [other])

    cards = lab.timed("review/waiting", piece=placed)
    assert [card["intake"]["blocks"] for card in cards] == ["STRAY"] * count
    return placed


def check_specimens(lab):
    """Every hour is accounted for once, and no portion is over its piece's total."""
    overview = lab.timed("costs/list")
    assert overview["total"] == sum(row["hours"] for row in overview["rows"]) == lab.entry_count
    for row in overview["rows"]:
        statement = lab.timed("costs/of_specimen", id=row["id"])
        hundredths = sum(round(heir["portion"] * 100) for heir in statement["heirs"])
        assert hundredths + round(statement["matrix"] * 100) == row["hours"] * 100
        assert all(heir["portion"] <= heir["labor"] for heir in statement["heirs"])
        assert lab.timed("periods/of_specimen", id=row["id"], period={})["hours"] == row["hours"]
        assert len(lab.download(f"/specimens/{row['id']}/hours.csv")) == row["hours"] + 1
        lab.timed("moves/of_specimen", id=row["id"])


def move_everything(lab):
    for number in range(3000):
        lab.call("blocks/register", typed={"number": f"MANY-{number}", "contents": "Rib", "locality": "Fayum"})

    plan = lab.timed("moves/plan", chosen=[block["id"] for block in lab.call("blocks/list")])
    specimen = lab.call("specimens/create", name="🐋" * 100)
    lab.timed("moves/move", seen=plan, to=specimen)
    assert lab.call("costs/of_specimen", id=specimen)["hours"] == lab.entry_count
    lab.move([block["id"] for block in plan], 0)


def load_every_screen(lab, pieces):
    for export in ["board/cards", "blocks/list", "bones/list", "review/settled", "pieces/open_ones"]:
        lab.timed(export)

    lab.timed("specimens/names")
    check_specimens(lab)

    lab.timed("review/waiting", piece=None)
    lab.timed("ledger/of_month", asked="2020-01")
    lab.timed("pieces/search_closed", words="é" * 300_000)
    for piece in pieces:
        lab.timed("review/waiting", piece=piece)
        lab.timed("pieces/detail", id=piece)
        for part in ["costs", "family", "field_records", "history", "ledger"]:
            lab.timed(f"{part}/of_piece", id=piece)


SHAPES = [
    free_bones_one_by_one,
    propose_many_large_joins,
    let_large_proposals_lapse,
    chip_and_glue_back,
    pile_up_matrix,
    join_blocks_one_by_one,
    propose_many_intakes,
]

with running_lab() as lab:
    load_every_screen(lab, [build(lab) for build in SHAPES])
    move_everything(lab)
    check_specimens(lab)
