#!/usr/bin/env python3
"""Gives the built server some years of work, restarts it, and checks the totals on its screens.

Each whale comes in many blocks. A fragment of each block is joined to its spine, which is split and
rejoined every time, so the routes back to the first block double with each one.
"""
import datetime
import http.client
import json
import os
import subprocess
import time

WHALES, BLOCKS_PER_WHALE, ENTRIES_PER_PIECE = 30, 30, 6
PORT = int(os.environ["PORT"])
LOGIN = {"email": "curator@example.com", "password": "a-password"}


class Lab:
    def __init__(self):
        self.cookie = ""
        self.entry_count = 0

    def start(self):
        settings = {"ADMIN_EMAIL": LOGIN["email"], "ADMIN_PASSWORD": LOGIN["password"]}
        with open("server.log", "a") as log:
            self.server = subprocess.Popen(
                [os.environ["PROGRAM"]], env=os.environ | settings, stdout=log, stderr=log
            )
        for _ in range(300):
            self.connection = http.client.HTTPConnection("127.0.0.1", PORT, timeout=30)
            try:
                return self.call("account/sign_in", **LOGIN)
            except ConnectionError:
                time.sleep(0.1)
        raise SystemExit("the server didn't start")

    def stop(self):
        self.connection.close()
        self.server.terminate()
        self.server.wait()

    def call(self, export, **arguments):
        headers = {
            "content-type": "application/json",
            "origin": f"http://127.0.0.1:{PORT}",
            "cookie": self.cookie,
        }
        self.connection.request("POST", f"/_calls/{export}", json.dumps(arguments), headers)
        reply = self.connection.getresponse()
        body = reply.read()
        assert reply.status == 200, (export, reply.status, body)
        for cookie in reply.headers.get_all("set-cookie", []):
            self.cookie += cookie.split(";")[0] + "; "
        return json.loads(body)

    def seen(self, piece):
        return self.call("pieces/detail", id=piece)["piece"]

    def work_on(self, piece):
        """Logs some entries of an hour each."""
        for _ in range(ENTRIES_PER_PIECE):
            day = datetime.date(2020, 1, 1) + datetime.timedelta(days=self.entry_count // 20)
            done = {"day": str(day), "hours": 1, "method": "acid", "note": ""}
            self.call("hours/log", id=piece, done=done)
            self.entry_count += 1

    def join(self, own, others):
        proposal = {"others": others, "name": "Spine", "reason": ""}
        join_id = self.call("joins/propose", own=own, proposal=proposal)
        parts = [self.seen(piece) for piece in sorted([own, *others])]
        return self.call("joins/approve", seen={"join_id": join_id, "parts": parts})

    def finish(self, piece):
        verdict = {"outcome": "bone", "catalog_number": ""}
        self.call("curation/finish", seen=self.seen(piece), verdict=verdict)


def prepare_whale(lab, whale, me):
    """Returns its finished spine."""
    spine = None
    for number in range(BLOCKS_PER_WHALE):
        record = {"number": f"W{whale}-{number}", "contents": "Vertebrae", "locality": "Fayum"}
        block = lab.call("blocks/register", typed=record)
        lab.call("curation/assign", seen=lab.seen(block), holder=me)
        lab.work_on(block)
        vertebra, rib = lab.call("bench/split", id=block, names=["Vertebra", "Rib"])
        lab.work_on(vertebra)
        lab.work_on(rib)
        if number > 0:
            lab.finish(rib)
            halves = lab.call("bench/split", id=spine, names=["Front", "Back"])
            spine = lab.join(vertebra, halves)
        else:
            spine = vertebra
    lab.finish(spine)
    return spine


def timed(lab, export, **arguments):
    began = time.monotonic()
    result = lab.call(export, **arguments)
    print(f"{export}: {(time.monotonic() - began) * 1000:.0f} ms")
    return result


def check(lab, spines):
    # A spine has the hours of each block and each vertebra, but not those of the ribs.
    spine_hours = BLOCKS_PER_WHALE * 2 * ENTRIES_PER_PIECE
    bones = timed(lab, "bones/list")
    assert len(bones) == WHALES * BLOCKS_PER_WHALE
    for bone in bones:
        expected = spine_hours if bone["id"] in spines else 2 * ENTRIES_PER_PIECE
        assert bone["labor"] == expected, bone

    # Only the rib of each whale's first block was left open.
    unfinished = {block["number"] for block in timed(lab, "blocks/list") if block["unfinished"]}
    assert unfinished == {f"W{whale}-0" for whale in range(WHALES)}
    assert len(timed(lab, "board/cards")["open"]) == WHALES
    assert len(timed(lab, "ledger/of_piece", id=spines[0])) == spine_hours


lab = Lab()
lab.start()
try:
    me = lab.call("account/me")["id"]
    spines = [prepare_whale(lab, whale, me) for whale in range(WHALES)]
    lab.stop()
    lab.cookie = ""
    lab.start()
    check(lab, spines)
finally:
    lab.stop()
