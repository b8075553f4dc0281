#!/usr/bin/env python3
"""Has a candidate reopen every platform of every check, at the limits, and reads the emails at a real relay."""
import email
import email.policy
import os
import queue
import socketserver
import threading

from largest_platforms import PLATFORMS, pass_checks
from largest_release import AREAS, CANDIDATES, CHECKS, Client, play

NUMBERS = range(1, CHECKS + 1)
NOTE = "📝" * 2000
inbox = queue.Queue()


class Relay(socketserver.StreamRequestHandler):
    def handle(self):
        self.wfile.write(b"220 relay\r\n")
        for command in self.rfile:
            if command.startswith(b"DATA"):
                self.wfile.write(b"354 go on\r\n")
                lines = [line.removeprefix(b".") for line in iter(self.rfile.readline, b".\r\n")]
                inbox.put(email.message_from_bytes(b"".join(lines), policy=email.policy.default))
            self.wfile.write(b"221 bye\r\n" if command.startswith(b"QUIT") else b"250 ok\r\n")


def longest(limit, i):
    return str(i).rjust(limit, "🛒")


PLATFORM_NAMES = [longest(30, i) for i in range(PLATFORMS)]


def invite(admin, name):
    """Returns their client and their id."""
    login = {"email": f"{name}@example.com", "password": "a-long-password"}
    admin.call("people/invite", name=name, email=login["email"], role="tester")
    link = inbox.get(timeout=30).get_content().splitlines()[0]
    tester = Client()
    tester.call("reset/set_password", code=link.split("#")[1], password=login["password"])
    tester.call("account/sign_in", **login)
    tester.connection.close()  # It reconnects when it's next used.
    return tester, next(it["id"] for it in admin.call("people/list") if it["name"] == name)


def start_release(admin, tester_ids, area_count, assigned_id=None):
    """Every check covers all of the areas and platforms."""
    release = {"release_id": admin.call("releases/start", details={"name": "Large"})}
    admin.call("team/add", **release, user_ids=tester_ids)
    areas = [admin.call("areas/add", **release, name=longest(30, i)) for i in range(area_count)]
    platforms = [admin.call("platforms/add", **release, name=name) for name in PLATFORM_NAMES]
    for number in NUMBERS:
        details = {"title": longest(120, number), "areas": areas, "platforms": platforms, "tester_id": assigned_id}
        admin.call("checks/add", **release, details=details)
    return release, areas, platforms


def enter(admin, release, number, areas, platforms):
    ticks = {"changed": [], "narrowed": [{"area_id": area, "platforms": platforms} for area in areas]}
    admin.call("candidates/enter", **release, **ticks, previous=number - 1, name=f"RC{number}", note=NOTE)


def expect_emails(candidate, platforms_by_tester):
    sent = {it["to"]: it for it in [inbox.get(timeout=30) for _ in platforms_by_tester]}
    for i, there in enumerate(platforms_by_tester):
        message = sent[f"tester{i}@example.com"]
        assert message["subject"] == f"Large: RC{candidate} reopens 1,000 of your checks", message["subject"]
        lines = message.get_content().splitlines()
        assert [it for it in lines if it.startswith("- ")] == [f"- {longest(120, n)} on {there}" for n in NUMBERS]
        assert NOTE in lines


def mail_a_platform_each(admin, testers):
    """This saves the most text with one candidate."""
    release, areas, platforms = start_release(admin, [user_id for _, user_id in testers], 1)
    enter(admin, release, 1, [], platforms)
    for (tester, _), platform in zip(testers, platforms):
        pass_checks(tester, release, NUMBERS, [platform], 1)
    admin.connection.close()  # The server may have dropped it as idle.
    enter(admin, release, 2, areas, platforms)
    expect_emails(2, PLATFORM_NAMES)


def mail_everything_to_one(admin, tester_id):
    """This makes the longest email, and with every tick narrowed, takes the longest to work out."""
    release, areas, platforms = start_release(admin, [tester_id], AREAS, assigned_id=tester_id)
    for number in range(1, CANDIDATES):
        enter(admin, release, number, areas, platforms[: PLATFORMS // 2])
    for number in NUMBERS:
        # A failure that names no platform counts on them all.
        admin.call("results/record", **release, number=number, candidate=CANDIDATES - 1, outcome="failure", note=NOTE)
    enter(admin, release, CANDIDATES, areas, platforms)
    expect_emails(CANDIDATES, [f"{', '.join(PLATFORM_NAMES[:-1])} and {PLATFORM_NAMES[-1]}"])


def run(admin):
    testers = [invite(admin, f"tester{i}") for i in range(PLATFORMS)]
    mail_a_platform_each(admin, testers)
    mail_everything_to_one(admin, testers[0][1])
    assert inbox.empty()


with socketserver.ThreadingTCPServer(("127.0.0.1", 0), Relay) as relay:
    relay.daemon_threads = True
    threading.Thread(target=relay.serve_forever, daemon=True).start()
    smtp = f"127.0.0.1:{relay.server_address[1]}"
    play(run, mail_settings={"SMTP": smtp, "MAIL_FROM": "app@example.com", "SITE_URL": os.environ["URL"]})
