"""Filling a release to its limits, for the scripts whose names begin with largest."""

AREAS, PLATFORMS, CHECKS, CANDIDATES = 60, 8, 1000, 200
EVERY_CHECK, EVERY_CANDIDATE = range(1, CHECKS + 1), range(1, CANDIDATES + 1)
QUERIES = """
    activity/list areas/list candidates/list checklist/list history/trails releases/one team/list
""".split()


def short_name(kind, number):
    return f"{kind} {number}"


def every_twentieth(areas, number):
    return areas[(number - 1) % 20 :: 20]


def expect_full(client, export, **arguments):
    _, body = client.post(export, **arguments)
    assert body["message"].startswith("A release can have at most"), (export, body)


def start_full_release(
    client, covered, area_count=AREAS, has_platforms=False, tester_ids=(), assigned_id=None, name=short_name
):
    """Returns a release with no candidates yet, its areas and its platforms, which every check has.

    `covered` picks a check's areas, given them all and its number.
    """
    release = {"release_id": client.call("releases/start", details={"name": "Large"})}
    if tester_ids:
        client.call("team/add", **release, user_ids=tester_ids)

    areas = [client.call("areas/add", **release, name=name("Area", i)) for i in range(area_count)]
    if area_count == AREAS:
        expect_full(client, "areas/add", **release, name="One more")

    platforms = []
    if has_platforms:
        platforms = [client.call("platforms/add", **release, name=name("Platform", i)) for i in range(PLATFORMS)]
        expect_full(client, "platforms/add", **release, name="One more")

    for number in EVERY_CHECK:
        details = {"title": name("Check", number), "areas": covered(areas, number), "platforms": platforms}
        client.call("checks/add", **release, details=details | {"tester_id": assigned_id})
    expect_full(client, "checks/add", **release, details=details)
    return release, areas, platforms


def enter_candidates(client, release, numbers, changed, only_on=(), note=""):
    """`changed` gives a candidate's areas from its number. `only_on` narrows every tick to those platforms."""
    for number in numbers:
        ticks = {"changed": changed(number)}
        if only_on:
            ticks = {"changed": [], "narrowed": [{"area_id": area, "platforms": only_on} for area in ticks["changed"]]}
        client.call("candidates/enter", **release, **ticks, previous=number - 1, name=f"RC{number}", note=note)
    if CANDIDATES in numbers:
        expect_full(client, "candidates/enter", **release, previous=CANDIDATES, changed=[], name="More")


def read_screens(client, release):
    client.call("releases/list")
    for query in QUERIES:
        client.call(query, **release)
    for query in ["checklist/one", "results/list"]:
        client.call(query, **release, number=1)
