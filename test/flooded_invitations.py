#!/usr/bin/env python3
"""Checks that a curator can be disabled with more invitations out than one change withdraws."""
import re
import time

from built_server import PASSWORD, running_lab

INVITATIONS = 2_500


def soon(condition):
    deadline = time.monotonic() + 60
    while not (result := condition()):
        assert time.monotonic() < deadline
        time.sleep(0.1)
    return result


def mailed_codes(lab):
    codes = re.findall(r"/reset#(\w+)", lab.log.read_text())
    return codes if len(codes) >= INVITATIONS else None


with running_lab("vandal@example.com") as lab:
    vandal = lab.call("account/me")["id"]
    for number in range(INVITATIONS):
        last = {"name": f"Guest {number}", "email": f"guest{number}@example.com", "role": "curator"}
        lab.call("people/invite", **last)
    codes = soon(lambda: mailed_codes(lab))
    lab.call("reset/set_password", code=codes[1], password=PASSWORD)

    lab.restart()
    lab.timed("people/set_disabled", id=vandal, is_disabled=True)
    lab.call("people/set_disabled", id=vandal, is_disabled=False)
    for code in [codes[-1], codes[0]]:
        refusal = lab.refusal("reset/set_password", code=code, password=PASSWORD)
        assert refusal == "This link has been used or has expired.", refusal
    assert len(lab.call("people/list")) == 3  # two curators, and the guest who had accepted

    # The newest is withdrawn last, which frees its name.
    elsewhere = last | {"email": "another@example.com"}
    soon(lambda: lab.refusal("people/invite", **elsewhere) is None)
    assert len(lab.call("people/list")) == 4
