#!/usr/bin/env python3
"""Opens a store in which an earlier build took names that are now refused, and sees that its release still works."""
from pathlib import Path

from harness import Client, pass_checks, play

TOMS_NAME, UNAS_NAME = "Mia\ufffc", "\u202eaiM\u202c"
AREAS = ["Cart", "Cart\ufffc", "\u2800"]


def signed_in(name):
    client = Client()
    client.call("account/sign_in", email=f"{name}@example.com", password="a-long-password")
    return client


def run(mia):
    tom, una = signed_in("tom"), signed_in("una")
    [summary] = tom.call("releases/list")
    release = {"release_id": summary["id"]}
    assert [it["name"] for it in summary["platforms"]] == ["iOS", "iOS\ufffc"]
    assert [it["name"] for it in tom.call("team/list", **release)] == ["Mia", TOMS_NAME, UNAS_NAME]
    areas = tom.call("areas/list", **release)
    assert [it["name"] for it in areas] == AREAS

    # Saving a name as it is still works, but having a look-alike is no way to the real thing.
    for area in areas:
        mia.call("areas/rename", **release, area_id=area["id"], change={"was": area["name"], "now": area["name"]})
    for person, name in [(tom, TOMS_NAME), (una, UNAS_NAME)]:
        person.call("account/rename", change={"was": name, "now": name})
        assert person.post("account/rename", change={"was": name, "now": "Mia"})[0] == 400

    # Una's failure is on a check that had been edited.
    [entry] = tom.call("checklist/list", **release)
    assert entry["verdicts"][0]["reasons"][0]["text"] == f"{UNAS_NAME} failed it on RC1." and len(entry["edits"]) == 1
    pass_checks(tom, release, [1], 1)
    mia.call("shipping/ship", **release, candidate=1)

    tom.call("account/rename", change={"was": TOMS_NAME, "now": "Tom"})
    una.call("account/rename", change={"was": UNAS_NAME, "now": "Una"})
    copy = mia.call("releases/start", details={"name": "Shop 4.3"}, copy_of=summary["id"])
    assert [it["name"] for it in tom.call("areas/list", release_id=copy)] == AREAS


play(run, saved=Path(__file__).with_suffix(".zip"))
