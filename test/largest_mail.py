#!/usr/bin/env python3
"""Has a candidate reopen every platform of every check, at the limits, and reads the emails at a real relay."""
import email
import email.policy
import os
import queue
import socketserver
import threading

from full_release import CANDIDATES, EVERY_CHECK, PLATFORMS, enter_candidates, start_full_release
from harness import Client, pass_checks, play

NOTE = "📝" * 2000
inbox = queue.Queue()


class Relay(socketserver.StreamRequestHandler):
    def handle(self):
        self.wfile.write(b"220 relay\r\n")
        for command in self.rfile:
            if command.startswith(b"DATA"):
                self.wfile.write(b"354 go on\r\n")
                lines = [line.removeprefix(b".") for line in iter(self.rfile.readline, b".\r\n")]
                inbox.put(email.message_from_bytes(b"".join(lines), policy=email.policy.default))
            self.wfile.write(b"221 bye\r\n" if command.startswith(b"QUIT") else b"250 ok\r\n")


def longest_name(kind, number):
    return str(number).rjust(120 if kind == "Check" else 30, "🛒")


PLATFORM_NAMES = [longest_name("Platform", i) for i in range(PLATFORMS)]


def invite(admin, name):
    """Returns their client and their id."""
    login = {"email": f"{name}@example.com", "password": "a-long-password"}
    admin.call("people/invite", name=name, email=login["email"], role="tester")
    link = inbox.get(timeout=30).get_content().splitlines()[0]
    tester = Client()
    tester.call("reset/set_password", code=link.split("#")[1], password=login["password"])
    tester.call("account/sign_in", **login)
    tester.connection.close()  # It reconnects when it's next used.
    return tester, next(it["id"] for it in admin.call("people/list") if it["name"] == name)


def start_with_longest_names(admin, **options):
    """Every check covers all of the areas and platforms."""
    return start_full_release(admin, lambda areas, _: areas, has_platforms=True, name=longest_name, **options)


def expect_emails(candidate, platforms_by_tester):
    sent = {it["to"]: it for it in [inbox.get(timeout=30) for _ in platforms_by_tester]}
    for i, there in enumerate(platforms_by_tester):
        message = sent[f"tester{i}@example.com"]
        assert message["subject"] == f"Large: RC{candidate} reopens 1,000 of your checks", message["subject"]
        lines = message.get_content().splitlines()
        listed = [f"- {longest_name('Check', number)} on {there}" for number in EVERY_CHECK]
        assert [it for it in lines if it.startswith("- ")] == listed
        assert NOTE in lines


def mail_a_platform_each(admin, testers):
    """This saves the most text with one candidate."""
    release, areas, platforms = start_with_longest_names(admin, area_count=1, tester_ids=[it for _, it in testers])
    enter_candidates(admin, release, [1], lambda _: [], note=NOTE)
    for (tester, _), platform in zip(testers, platforms):
        pass_checks(tester, release, EVERY_CHECK, 1, [platform])
    admin.connection.close()  # The server may have dropped it as idle.
    enter_candidates(admin, release, [2], lambda _: areas, platforms, NOTE)
    expect_emails(2, PLATFORM_NAMES)


def mail_everything_to_one(admin, tester_id):
    """This makes the longest email, and with every tick narrowed, takes the longest to work out."""
    release, areas, platforms = start_with_longest_names(admin, tester_ids=[tester_id], assigned_id=tester_id)
    enter_candidates(admin, release, range(1, CANDIDATES), lambda _: areas, platforms[: PLATFORMS // 2], NOTE)
    for number in EVERY_CHECK:
        # A failure that names no platform counts on them all.
        admin.call("results/record", **release, number=number, candidate=CANDIDATES - 1, outcome="failure", note=NOTE)
    enter_candidates(admin, release, [CANDIDATES], lambda _: areas, platforms, NOTE)
    expect_emails(CANDIDATES, [f"{', '.join(PLATFORM_NAMES[:-1])} and {PLATFORM_NAMES[-1]}"])


def run(admin):
    testers = [invite(admin, f"tester{i}") for i in range(PLATFORMS)]
    mail_a_platform_each(admin, testers)
    mail_everything_to_one(admin, testers[0][1])
    assert inbox.empty()


with socketserver.ThreadingTCPServer(("127.0.0.1", 0), Relay) as relay:
    relay.daemon_threads = True
    threading.Thread(target=relay.serve_forever, daemon=True).start()
    smtp = f"127.0.0.1:{relay.server_address[1]}"
    play(run, mail_settings={"SMTP": smtp, "MAIL_FROM": "app@example.com", "SITE_URL": os.environ["URL"]})
