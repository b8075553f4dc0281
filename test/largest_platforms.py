#!/usr/bin/env python3
"""Fills releases to every limit with every check on eight platforms, and times each screen's data."""
from full_release import (
    CANDIDATES, CHECKS, EVERY_CANDIDATE, EVERY_CHECK, PLATFORMS, enter_candidates, every_twentieth, read_screens,
    start_full_release,
)
from harness import pass_checks, play, statuses_of


def ship_after_reopening(client):
    """Each candidate changes the areas of every twentieth check, on the first platform alone."""
    release, areas, platforms = start_full_release(client, every_twentieth, has_platforms=True)
    enter_candidates(client, release, EVERY_CANDIDATE, lambda number: every_twentieth(areas, number), platforms[:1])
    pass_checks(client, release, EVERY_CHECK, CANDIDATES - 1, platforms, note="n" * 2000)
    reopened = [
        (entry["number"], verdict["platform"]["id"])
        for entry in client.call("checklist/list", **release)
        for verdict in entry["verdicts"]
        if verdict["status"] != "passed"
    ]
    assert reopened == [(number, platforms[0]) for number in range(20, CHECKS + 1, 20)], reopened

    read_screens(client, release)
    pass_checks(client, release, [number for number, _ in reopened], CANDIDATES, platforms[:1])
    client.call("shipping/ship", **release, candidate=CANDIDATES)
    client.call("releases/start", details={"name": "Copy"}, copy_of=release["release_id"])


def narrow_every_tick(client):
    """It takes the most comparisons to find that half of the platforms miss the other half."""
    half = PLATFORMS // 2
    release, areas, platforms = start_full_release(client, lambda areas, _: areas, has_platforms=True)
    enter_candidates(client, release, EVERY_CANDIDATE, lambda _: areas, platforms[:half])
    pass_checks(client, release, range(1, 51), 1, platforms)
    lines = client.call("history/trails", **release)[0]["lines"]
    assert [statuses_of(line)[-1] == "passed" for line in lines] == [False] * half + [True] * half
    read_screens(client, release)

    area_id = client.call("areas/list", **release)[0]["id"]
    client.call("candidates/add_missed_area", **release, number=2, area_id=area_id, only_on=platforms)
    assert client.call("releases/one", **release)["progress"]["reopened"] == 50
    status, _ = client.post("platforms/remove", **release, platform_id=platforms[-1])
    assert status == 400
    return release, platforms


def lose_every_platform(client, release, platforms):
    """History then judges each check's lost platforms, as well as its one line."""
    for entry in client.call("checklist/list", **release)[-50:]:
        tested = {"number": entry["number"], "candidate": 2, "platform": platforms[-2]}
        client.call("results/record", **release, **tested, outcome="failure", note="n" * 2000)
        change = {"was": entry["details"], "now": entry["details"] | {"platforms": []}}
        client.call("checks/update", **release, number=entry["number"], change=change)
    [line] = client.call("history/trails", **release)[-1]["lines"]
    assert [it == "failed" for it in statuses_of(line)] == [False] + [True] * (CANDIDATES - 2) + [False]
    read_screens(client, release)


def run(client):
    ship_after_reopening(client)
    lose_every_platform(client, *narrow_every_tick(client))


play(run)
