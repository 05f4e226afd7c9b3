#!/usr/bin/env python3
"""Starts the built server on data from before an invitation's sender was saved.

That version wrote before_plain_names.tar.gz. Its curator invited Ann, who hasn't accepted.
"""
from built_server import FIRST_CURATOR, running_lab


def invited(lab):
    return [it["name"] for it in lab.call("people/list") if it["is_invited"]]


with running_lab(archive="before_plain_names.tar.gz") as lab:
    curator = lab.call("account/me")["id"]
    lab.restart("second@example.com")

    # Ann's invitation belongs to nobody, until it's sent again.
    lab.call("people/set_role", id=curator, role="preparator")
    assert invited(lab) == ["Ann"]
    lab.call("people/set_role", id=curator, role="curator")
    lab.sign_in(FIRST_CURATOR)
    lab.call("people/invite", name="Ann", email="ann@example.com", role="curator")
    lab.sign_in("second@example.com")
    lab.call("people/set_disabled", id=curator, is_disabled=True)
    assert invited(lab) == []
