"""What every script shares: starting the built server, calling it, and reading its replies."""
import http.client
import json
import os
import shutil
import subprocess
import tempfile
import time
import uuid

# The page gives up on refreshing a screen after this many seconds.
PATIENCE = 8
LOGIN = {"email": "admin@example.com", "password": "a-long-password"}


class Client:
    def __init__(self):
        self.connection = http.client.HTTPConnection("127.0.0.1", int(os.environ["PORT"]), timeout=60)
        self.cookie = ""
        self.slowest = {}

    def wait_for_server(self):
        for _ in range(300):
            try:
                return self.connection.connect()
            except ConnectionRefusedError:
                time.sleep(0.1)
        raise TimeoutError("the server didn't start")

    def post(self, export, **arguments):
        headers = {
            "content-type": "application/json",
            "cookie": self.cookie,
            "idempotency-key": str(uuid.uuid4()),
        }
        started = time.monotonic()
        self.connection.request("POST", f"/_calls/{export}", json.dumps(arguments), headers)
        reply = self.connection.getresponse()
        took = time.monotonic() - started
        assert took < PATIENCE, f"{export} took {took:.1f} s"
        self.slowest[export] = max(took, self.slowest.get(export, 0))
        if cookies := reply.headers.get_all("set-cookie"):
            self.cookie = "; ".join(cookie.split(";")[0] for cookie in cookies)
        return reply.status, json.loads(reply.read())

    def call(self, export, **arguments):
        status, body = self.post(export, **arguments)
        assert status == 200, (export, status, body)
        return body


def play(scene, saved=None, mail_settings=None):
    """Runs a scene on a new server, and prints how long each kind of call took. `saved` is a zipped store."""
    with tempfile.TemporaryDirectory() as data:
        if saved:
            shutil.unpack_archive(saved, data)
        settings = {"DATA": data, "ADMIN_EMAIL": LOGIN["email"], "ADMIN_PASSWORD": LOGIN["password"]}
        server = subprocess.Popen([os.environ["PROGRAM"]], env=os.environ | settings | (mail_settings or {}))
        try:
            client = Client()
            client.wait_for_server()
            client.call("account/sign_in", **LOGIN)
            scene(client)
            for export, took in client.slowest.items():
                print(f"{export}: at most {took:.3f} s")
        finally:
            server.terminate()
            server.wait()


def pass_checks(client, release, numbers, candidate, platforms=(None,), note=""):
    """Passes each check on each of `platforms`, from a checklist that has just been opened."""
    entries = {entry["number"]: entry for entry in client.call("checklist/list", **release)}
    for number in numbers:
        shown = {"revision": entries[number]["revision"], "result_count": entries[number]["result_count"]}
        for platform in platforms:
            tested = {"number": number, "candidate": candidate, "platform": platform, "shown": shown}
            client.call("results/record", **release, **tested, outcome="pass", note=note)


# This is how share/cells.stet packs a cell.
STATUSES = ["failed", "reopened", "untested", "passed"]
MARKS = {4: "reopened", 2: "edited", 1: "tested"}


def cells_of(line):
    """Returns the status and the marks of each cell in a line of History."""
    return [(STATUSES[cell // 8], [mark for bit, mark in MARKS.items() if cell & bit]) for cell in line["cells"]]


def statuses_of(line):
    return [status for status, _ in cells_of(line)]
