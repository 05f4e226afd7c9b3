"""Runs the built server for the scripts in test/ and slow/, and calls it as its curator."""
import contextlib
import datetime
import http.client
import json
import os
import pathlib
import subprocess
import tarfile
import tempfile
import time

PORT = int(os.environ["PORT"])
PROGRAM = os.path.abspath(os.environ["PROGRAM"])
FIRST_CURATOR, PASSWORD = "curator@example.com", "a-password"


@contextlib.contextmanager
def running_lab(email=FIRST_CURATOR, archive=None):
    """Runs a server for the length of a `with`, on new data or on an archive in test/."""
    lab = Lab(pathlib.Path(tempfile.mkdtemp(dir=".")))
    if archive:
        with tarfile.open(pathlib.Path(__file__).with_name(archive)) as saved:
            saved.extractall(lab.folder / "data")
    try:
        lab.start(email)
        yield lab
    finally:
        lab.stop()


class Lab:
    def __init__(self, folder):
        self.folder = folder
        self.log = folder / "server.log"
        self.cookie = ""
        self.entry_count = 0

    def start(self, email):
        """Signs in as that curator, who is added if they're new."""
        settings = {"ADMIN_EMAIL": email, "ADMIN_PASSWORD": PASSWORD, "SMTP": "log"}
        with self.log.open("a") as log:
            self.server = subprocess.Popen(
                [PROGRAM], cwd=self.folder, env=os.environ | settings, stdout=log, stderr=log
            )
        for _ in range(300):
            self.connection = http.client.HTTPConnection("127.0.0.1", PORT, timeout=30)
            try:
                return self.sign_in(email)
            except ConnectionError:
                time.sleep(0.1)
        raise SystemExit("the server didn't start")

    def sign_in(self, email):
        self.cookie = ""
        return self.call("account/sign_in", email=email, password=PASSWORD)

    def stop(self):
        self.connection.close()
        self.server.terminate()
        self.server.wait()

    def restart(self, email=FIRST_CURATOR):
        self.stop()
        self.start(email)

    def post(self, export, arguments):
        headers = {
            "content-type": "application/json",
            "origin": f"http://127.0.0.1:{PORT}",
            "cookie": self.cookie,
        }
        self.connection.request("POST", f"/_calls/{export}", json.dumps(arguments), headers)
        reply = self.connection.getresponse()
        return reply, reply.read()

    def refusal(self, export, **arguments):
        """Returns the message, or None if the call goes through."""
        reply, body = self.post(export, arguments)
        assert reply.status < 500, (export, reply.status, body)
        return None if reply.status == 200 else json.loads(body)["message"]

    def call(self, export, **arguments):
        reply, body = self.post(export, arguments)
        assert reply.status == 200, (export, reply.status, body)
        for cookie in reply.headers.get_all("set-cookie", []):
            self.cookie += cookie.split(";")[0] + "; "
        return json.loads(body)

    def timed(self, export, **arguments):
        began = time.monotonic()
        result = self.call(export, **arguments)
        print(f"{export}: {(time.monotonic() - began) * 1000:.0f} ms")
        return result

    def download(self, path):
        """Returns a spreadsheet's lines."""
        began = time.monotonic()
        self.connection.request("GET", path, headers={"cookie": self.cookie})
        reply = self.connection.getresponse()
        body = reply.read()
        assert reply.status == 200, (path, reply.status, body)
        print(f"{path}: {(time.monotonic() - began) * 1000:.0f} ms")
        return body.decode().splitlines()

    def seen(self, piece):
        return self.call("pieces/detail", id=piece)["piece"]

    def add_block(self, number):
        """Registers a block, and puts it on the curator's own bench."""
        record = {"number": number, "contents": "Vertebrae", "locality": "Fayum"}
        block = self.call("blocks/register", typed=record)
        self.call("curation/assign", seen=self.seen(block), holder=self.call("account/me")["id"])
        return block

    def work_on(self, piece, entry_count):
        """Logs some entries of an hour each."""
        for _ in range(entry_count):
            day = datetime.date(2020, 1, 1) + datetime.timedelta(days=self.entry_count // 20)
            done = {"day": str(day), "hours": 1, "method": "acid", "note": ""}
            self.call("hours/log", id=piece, done=done)
            self.entry_count += 1

    def propose(self, own, others):
        proposal = {"others": others, "name": "Spine", "reason": ""}
        return self.call("joins/propose", own=own, proposal=proposal)

    def join(self, own, others):
        join_id = self.propose(own, others)
        [card] = [it for it in self.call("review/waiting", piece=own) if it["id"] == join_id]
        fit = {"join_id": join_id, "parts": card["parts"], "intake": card.get("intake")}
        return self.call("joins/approve", seen=fit)

    def move(self, blocks, specimen):
        self.call("moves/move", seen=self.call("moves/plan", chosen=blocks), to=specimen)

    def finish(self, piece, outcome="bone"):
        verdict = {"outcome": outcome, "catalog_number": ""}
        self.call("curation/finish", seen=self.seen(piece), verdict=verdict)
