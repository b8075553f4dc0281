#!/usr/bin/env python3
"""Fills releases to every limit on the built server, and sees that each screen's data comes in time."""
import random

from full_release import (
    AREAS, CANDIDATES, CHECKS, EVERY_CANDIDATE, EVERY_CHECK, enter_candidates, every_twentieth, read_screens,
    start_full_release,
)
from harness import pass_checks, play, statuses_of

RETESTS = 1000


def ship_after_reopening(client):
    release, areas, _ = start_full_release(client, every_twentieth)
    enter_candidates(client, release, EVERY_CANDIDATE, lambda number: every_twentieth(areas, number))

    # The last candidate changes the areas of every twentieth check.
    pass_checks(client, release, EVERY_CHECK, CANDIDATES - 1)
    entries = client.call("checklist/list", **release)
    reopened = [entry["number"] for entry in entries if entry["status"] == "reopened"]
    assert reopened == list(range(20, CHECKS + 1, 20)), reopened

    read_screens(client, release)
    pass_checks(client, release, reopened, CANDIDATES)
    client.call("shipping/ship", **release, candidate=CANDIDATES)


def edit_every_check(client):
    release, _, _ = start_full_release(client, every_twentieth)
    enter_candidates(client, release, EVERY_CANDIDATE, lambda _: [])
    pass_checks(client, release, EVERY_CHECK, 1)
    for entry in client.call("checklist/list", **release):
        change = {"was": entry["details"], "now": entry["details"] | {"steps": "s" * 2000}}
        client.call("checks/update", **release, number=entry["number"], change=change)
    assert client.call("releases/one", **release)["progress"]["reopened"] == CHECKS
    read_screens(client, release)
    client.call("releases/start", details={"name": "Copy"}, copy_of=release["release_id"])


def carry_broad_checks(client):
    """It takes the most comparisons to find that half of the areas miss the other half."""
    half = AREAS // 2
    release, areas, _ = start_full_release(client, lambda areas, _: areas[:half])
    enter_candidates(client, release, EVERY_CANDIDATE, lambda _: areas[half:])
    pass_checks(client, release, EVERY_CHECK, 1)
    trails = client.call("history/trails", **release)
    assert {status for trail in trails for line in trail["lines"] for status in statuses_of(line)} == {"passed"}
    read_screens(client, release)
    client.call("shipping/ship", **release, candidate=CANDIDATES)


def retest_often(client, covered_count, changed_count):
    """Draws that many areas for each check and candidate, and gives the first checks many results."""
    draw = random.Random(covered_count * AREAS + changed_count)
    release, areas, _ = start_full_release(client, lambda areas, _: draw.sample(areas, covered_count))
    enter_candidates(client, release, EVERY_CANDIDATE, lambda _: draw.sample(areas, changed_count))
    pass_checks(client, release, EVERY_CHECK, 1)
    for _ in range(RETESTS):
        tested = {"number": draw.randint(1, 5), "candidate": draw.randint(1, CANDIDATES)}
        client.call("results/record", **release, **tested, outcome="failure", note="n" * 2000)
    pass_checks(client, release, range(1, 6), CANDIDATES)
    read_screens(client, release)


def run(client):
    ship_after_reopening(client)
    for covered_count, changed_count in [(1, AREAS), (AREAS, 1), (8, 8), (AREAS, AREAS)]:
        retest_often(client, covered_count, changed_count)
    carry_broad_checks(client)
    edit_every_check(client)


play(run)
