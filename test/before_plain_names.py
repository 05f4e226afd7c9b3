#!/usr/bin/env python3
"""Starts the built server on data from before odd names were refused.

That version wrote before_plain_names.tar.gz. Mona has 2 h on WH-1, in "Dorudon A". Karim, whose name
shows as hers, has 4.5 h on WH-2, in a specimen whose name shows as that one's. He split it into
pieces 3 and 4.
"""
from built_server import running_lab

FALSE_MONA, FALSE_DORUDON = "Mona\u2800", "Dorudon\u2800A"


def check_figures(lab, karim, whale):
    totals = [lab.call("pieces/detail", id=piece)["labor"]["total"] for piece in range(1, 5)]
    assert totals == [2, 4.5, 4.5, 4.5]
    assert [heir["portion"] for heir in lab.call("costs/of_specimen", id=2)["heirs"]] == [2.25, 2.25]
    costs = [(row["name"], row["hours"]) for row in lab.call("costs/list")["rows"]]
    assert costs == [("Dorudon A", 2), (whale, 4.5), ("No specimen", 0)]
    for piece, name in [(1, "Mona"), (2, karim)]:
        assert {line["who"] for line in lab.call("ledger/of_piece", id=piece)} == {name}


with running_lab(archive="before_plain_names.tar.gz") as lab:
    check_figures(lab, FALSE_MONA, FALSE_DORUDON)
    for name in [FALSE_DORUDON, "Dorudon B"]:
        lab.call("specimens/rename", id=2, change={"was": FALSE_DORUDON, "now": name})

    lab.sign_in("karim@example.com")
    assert lab.refusal("account/rename", change={"was": FALSE_MONA, "now": FALSE_MONA * 2})
    for name in [FALSE_MONA, "Karim"]:
        lab.call("account/rename", change={"was": FALSE_MONA, "now": name})

    lab.restart()
    check_figures(lab, "Karim", "Dorudon B")
