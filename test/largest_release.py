#!/usr/bin/env python3
"""Fills releases to every limit on the built server, and sees that each screen's data comes in time."""
import http.client
import json
import os
import random
import shutil
import subprocess
import tempfile
import time
import uuid

AREAS, CHECKS, CANDIDATES = 60, 1000, 200
RETESTS = 1000
FAILED, PASSED = 0, 3  # as share/cells.stet packs them
QUERIES = """
    activity/list areas/list candidates/list checklist/list history/trails releases/one team/list
""".split()

# The page gives up on refreshing a screen after this many seconds.
PATIENCE = 8
LOGIN = {"email": "admin@example.com", "password": "a-long-password"}


class Client:
    def __init__(self):
        self.connection = http.client.HTTPConnection("127.0.0.1", int(os.environ["PORT"]), timeout=60)
        self.cookie = ""
        self.slowest = {}

    def wait_for_server(self):
        for _ in range(300):
            try:
                return self.connection.connect()
            except ConnectionRefusedError:
                time.sleep(0.1)
        raise TimeoutError("the server didn't start")

    def post(self, export, **arguments):
        headers = {
            "content-type": "application/json",
            "cookie": self.cookie,
            "idempotency-key": str(uuid.uuid4()),
        }
        started = time.monotonic()
        self.connection.request("POST", f"/_calls/{export}", json.dumps(arguments), headers)
        reply = self.connection.getresponse()
        took = time.monotonic() - started
        assert took < PATIENCE, f"{export} took {took:.1f} s"
        self.slowest[export] = max(took, self.slowest.get(export, 0))
        if cookies := reply.headers.get_all("set-cookie"):
            self.cookie = "; ".join(cookie.split(";")[0] for cookie in cookies)
        return reply.status, json.loads(reply.read())

    def call(self, export, **arguments):
        status, body = self.post(export, **arguments)
        assert status == 200, (export, status, body)
        return body

    def expect_full(self, export, **arguments):
        _, body = self.post(export, **arguments)
        assert body["message"].startswith("A release can have at most"), (export, body)


def every_twentieth(areas, i):
    return areas[i % 20 :: 20]


def start_full_release(client, covered, changed):
    """`covered` picks the areas of each check, and `changed` those of each candidate."""
    release = {"release_id": client.call("releases/start", details={"name": "Large"})}
    areas = [client.call("areas/add", **release, name=f"Area {i}") for i in range(AREAS)]
    client.expect_full("areas/add", **release, name="One more")

    for i in range(CHECKS):
        details = {"title": f"Check {i}", "areas": covered(areas, i)}
        client.call("checks/add", **release, details=details)
    client.expect_full("checks/add", **release, details=details)

    for i in range(CANDIDATES):
        ticked = changed(areas, i)
        client.call("candidates/enter", **release, previous=i, changed=ticked, name=f"RC{i + 1}")
    client.expect_full("candidates/enter", **release, previous=CANDIDATES, changed=[], name="More")
    return release


def pass_checks(client, release, numbers, candidate):
    for number in numbers:
        entry = client.call("checklist/one", **release, number=number)["entry"]
        shown = {"revision": entry["revision"], "result_count": entry["result_count"]}
        tested = {"number": number, "candidate": candidate, "shown": shown}
        client.call("results/record", **release, **tested, outcome="pass")


def read_screens(client, release):
    client.call("releases/list")
    for query in QUERIES:
        client.call(query, **release)
    for query in ["checklist/one", "results/list"]:
        client.call(query, **release, number=1)


def ship_after_reopening(client):
    release = start_full_release(client, every_twentieth, every_twentieth)

    # The last candidate changes the areas of every twentieth check.
    pass_checks(client, release, range(1, CHECKS + 1), CANDIDATES - 1)
    entries = client.call("checklist/list", **release)
    reopened = [entry["number"] for entry in entries if entry["status"] == "reopened"]
    assert reopened == list(range(20, CHECKS + 1, 20)), reopened

    read_screens(client, release)
    pass_checks(client, release, reopened, CANDIDATES)
    client.call("shipping/ship", **release, candidate=CANDIDATES)


def edit_every_check(client):
    release = start_full_release(client, every_twentieth, lambda _areas, _i: [])
    pass_checks(client, release, range(1, CHECKS + 1), 1)
    for entry in client.call("checklist/list", **release):
        change = {"was": entry["details"], "now": entry["details"] | {"steps": "s" * 2000}}
        client.call("checks/update", **release, number=entry["number"], change=change)
    assert client.call("releases/one", **release)["progress"]["reopened"] == CHECKS
    read_screens(client, release)
    client.call("releases/start", details={"name": "Copy"}, copy_of=release["release_id"])


def carry_broad_checks(client):
    """It takes the most comparisons to find that half of the areas miss the other half."""
    half = AREAS // 2
    release = start_full_release(client, lambda areas, _: areas[:half], lambda areas, _: areas[half:])
    pass_checks(client, release, range(1, CHECKS + 1), 1)
    trails = client.call("history/trails", **release)
    assert {cell // 8 for trail in trails for line in trail["lines"] for cell in line["cells"]} == {PASSED}
    read_screens(client, release)
    client.call("shipping/ship", **release, candidate=CANDIDATES)


def retest_often(client, covered_count, changed_count):
    """Draws that many areas for each check and candidate, and gives the first checks many results."""
    draw = random.Random(covered_count * AREAS + changed_count)
    release = start_full_release(
        client,
        lambda areas, _: draw.sample(areas, covered_count),
        lambda areas, _: draw.sample(areas, changed_count),
    )
    pass_checks(client, release, range(1, CHECKS + 1), 1)
    for _ in range(RETESTS):
        tested = {"number": draw.randint(1, 5), "candidate": draw.randint(1, CANDIDATES)}
        client.call("results/record", **release, **tested, outcome="failure", note="n" * 2000)
    pass_checks(client, release, range(1, 6), CANDIDATES)
    read_screens(client, release)


def run(client):
    ship_after_reopening(client)
    for covered_count, changed_count in [(1, AREAS), (AREAS, 1), (8, 8), (AREAS, AREAS)]:
        retest_often(client, covered_count, changed_count)
    carry_broad_checks(client)
    edit_every_check(client)


def play(scene, saved=None, mail_settings=None):
    """Runs a scene on a new server, and prints how long each kind of call took. `saved` is a zipped store."""
    with tempfile.TemporaryDirectory() as data:
        if saved:
            shutil.unpack_archive(saved, data)
        settings = {"DATA": data, "ADMIN_EMAIL": LOGIN["email"], "ADMIN_PASSWORD": LOGIN["password"]}
        server = subprocess.Popen([os.environ["PROGRAM"]], env=os.environ | settings | (mail_settings or {}))
        try:
            client = Client()
            client.wait_for_server()
            client.call("account/sign_in", **LOGIN)
            scene(client)
            for export, took in client.slowest.items():
                print(f"{export}: at most {took:.3f} s")
        finally:
            server.terminate()
            server.wait()


if __name__ == "__main__":
    play(run)
