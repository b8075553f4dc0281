#!/usr/bin/env python3
"""Opens a store that the last build without platforms wrote, and sees that it reads as that build showed it."""
from pathlib import Path

from harness import cells_of, play

CHECKLIST = [
    ("passed", "Admin passed it on RC1, and its areas haven't changed since.", ""),
    ("failed", "Admin failed it on RC2.", "It refunds twice."),
    ("reopened", "Reopened by Admin's edit. Admin passed it on RC1.", ""),
    ("reopened", "Reopened by RC2, which changed Search. Admin passed it on RC1.", ""),
]
TOTALS = {"total": 4, "passed": 1, "untested": 0, "reopened": 2, "failed": 1, "mine": 0}
HISTORY = [
    [("passed", ["tested"]), ("passed", [])],
    [("passed", ["tested"]), ("failed", ["tested"])],
    [("passed", ["tested"]), ("reopened", ["edited"])],
    [("passed", ["tested"]), ("reopened", ["reopened"])],
]


def expect_as_it_stood(client, release):
    entries = client.call("checklist/list", **release)
    rows = [
        (entry["status"], reason["text"], reason["note"])
        for entry in entries
        for verdict in entry["verdicts"]
        for reason in verdict["reasons"]
    ]
    assert rows == CHECKLIST, rows
    totals = client.call("releases/one", **release)["progress"]
    assert totals == TOTALS, totals
    trails = client.call("history/trails", **release)
    history = [cells_of(line) for trail in trails for line in trail["lines"]]
    assert history == HISTORY, history


def run(client):
    [summary] = client.call("releases/list")
    release = {"release_id": summary["id"]}
    expect_as_it_stood(client, release)
    client.call("platforms/add", **release, name="iOS")
    expect_as_it_stood(client, release)


play(run, saved=Path(__file__).with_suffix(".zip"))
