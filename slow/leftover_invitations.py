#!/usr/bin/env python3
"""Removes a curator who has more invitations than one change withdraws."""
import re
import time

from built_server import PASSWORD, running_lab
from floods import VANDAL, flood_invitations, guest_name


def check_leftover_invitations(lab, count=2_500):
    """Those that don't fit in the change stop working at once, and are withdrawn soon after."""
    vandal = lab.call("account/me")["id"]
    flood_invitations(lab, count)
    wait_until(lambda: len(mailed_codes(lab)) >= count)
    codes = mailed_codes(lab)
    lab.call("reset/set_password", code=codes[1], password=PASSWORD)

    lab.restart()
    lab.timed("people/set_disabled", id=vandal, is_disabled=True)
    lab.call("people/set_disabled", id=vandal, is_disabled=False)
    for code in [codes[-1], codes[0]]:
        refusal = lab.refusal("reset/set_password", code=code, password=PASSWORD)
        assert refusal == "This link has been used or has expired.", refusal
    assert len(lab.call("people/list")) == 3  # two curators, and the guest who had accepted

    # The newest is withdrawn last, which frees its name.
    namesake = {"name": guest_name(count - 1), "email": "another@example.com", "role": "curator"}
    wait_until(lambda: lab.refusal("people/invite", **namesake) is None)
    assert len(lab.call("people/list")) == 4


def mailed_codes(lab):
    return re.findall(r"/reset#(\w+)", lab.log.read_text())


def wait_until(condition):
    deadline = time.monotonic() + 60
    while not condition():
        assert time.monotonic() < deadline
        time.sleep(0.1)


with running_lab(VANDAL) as lab:
    check_leftover_invitations(lab)
