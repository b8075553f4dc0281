#!/usr/bin/env python3
"""Fills releases to every limit with every check on eight platforms, and times each screen's data."""
from largest_release import AREAS, CANDIDATES, CHECKS, FAILED, PASSED, every_twentieth, play, read_screens

PLATFORMS = 8


def start_full_release(client, covered, ticks):
    """`covered` picks the areas of each check, and `ticks` gives each candidate's plain and narrowed ones."""
    release = {"release_id": client.call("releases/start", details={"name": "Large"})}
    areas = [client.call("areas/add", **release, name=f"Area {i}") for i in range(AREAS)]
    platforms = [client.call("platforms/add", **release, name=f"Platform {i}") for i in range(PLATFORMS)]
    client.expect_full("platforms/add", **release, name="One more")
    for i in range(CHECKS):
        details = {"title": f"Check {i}", "areas": covered(areas, i), "platforms": platforms}
        client.call("checks/add", **release, details=details)

    for i in range(CANDIDATES):
        changed, narrowed = ticks(areas, platforms, i)
        client.call("candidates/enter", **release, previous=i, name=f"RC{i + 1}", changed=changed, narrowed=narrowed)
    return release, platforms


def pass_checks(client, release, numbers, platforms, candidate, note=""):
    for number in numbers:
        for platform in platforms:
            tested = {"number": number, "candidate": candidate, "platform": platform}
            client.call("results/record", **release, **tested, outcome="pass", note=note)


def ship_after_reopening(client):
    """Each candidate changes the areas of every twentieth check, on the first platform alone."""

    def ticks(areas, platforms, i):
        return [], [{"area_id": area, "platforms": platforms[:1]} for area in every_twentieth(areas, i)]

    release, platforms = start_full_release(client, every_twentieth, ticks)
    pass_checks(client, release, range(1, CHECKS + 1), platforms, CANDIDATES - 1, note="n" * 2000)
    reopened = [
        (entry["number"], verdict["platform"]["id"])
        for entry in client.call("checklist/list", **release)
        for verdict in entry["verdicts"]
        if verdict["status"] != "passed"
    ]
    assert reopened == [(number, platforms[0]) for number in range(20, CHECKS + 1, 20)], reopened

    read_screens(client, release)
    pass_checks(client, release, [number for number, _ in reopened], platforms[:1], CANDIDATES)
    client.call("shipping/ship", **release, candidate=CANDIDATES)
    client.call("releases/start", details={"name": "Copy"}, copy_of=release["release_id"])


def narrow_every_tick(client):
    """It takes the most comparisons to find that half of the platforms miss the other half."""
    half = PLATFORMS // 2

    def ticks(areas, platforms, _):
        return [], [{"area_id": area, "platforms": platforms[:half]} for area in areas]

    release, platforms = start_full_release(client, lambda areas, _: areas, ticks)
    pass_checks(client, release, range(1, 51), platforms, 1)
    lines = client.call("history/trails", **release)[0]["lines"]
    assert [line["cells"][-1] // 8 == PASSED for line in lines] == [False] * half + [True] * half
    read_screens(client, release)

    area_id = client.call("areas/list", **release)[0]["id"]
    client.call("candidates/add_missed_area", **release, number=2, area_id=area_id, only_on=platforms)
    assert client.call("releases/one", **release)["progress"]["reopened"] == 50
    status, _ = client.post("platforms/remove", **release, platform_id=platforms[-1])
    assert status == 400
    return release, platforms


def lose_every_platform(client, release, platforms):
    """History then judges each check's lost platforms, as well as its one line."""
    for entry in client.call("checklist/list", **release)[-50:]:
        tested = {"number": entry["number"], "candidate": 2, "platform": platforms[-2]}
        client.call("results/record", **release, **tested, outcome="failure", note="n" * 2000)
        change = {"was": entry["details"], "now": entry["details"] | {"platforms": []}}
        client.call("checks/update", **release, number=entry["number"], change=change)
    [line] = client.call("history/trails", **release)[-1]["lines"]
    assert [cell // 8 == FAILED for cell in line["cells"]] == [False] + [True] * (CANDIDATES - 2) + [False]
    read_screens(client, release)


def run(client):
    ship_after_reopening(client)
    lose_every_platform(client, *narrow_every_tick(client))


if __name__ == "__main__":
    play(run)
