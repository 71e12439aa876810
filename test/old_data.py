#!/usr/bin/env python3
"""Opens data that the last release without importing saved. Its cut is Sky 11–50, Street 51–250 and
Sky 1–10. The admin is logged in Street 100–200, and allows just online use."""
import pathlib

from built_server import ADMIN, Browser, running

call = Browser().call


def ends(span):
    return span["first"], span["last"]


with running(archive=pathlib.Path(__file__).parent / "data/before_importing.tar.gz"):
    call("account/sign_in", **ADMIN)
    assert [take["details"]["start"] for take in call("takes/list")] == ["00:00:00:00"] * 2

    cut = call("overview/get")
    pieces = [(it["own"]["take_name"], ends(it["piece"]["frames"]), ends(it["place"])) for it in cut["pieces"]]
    assert pieces == [("Sky", (11, 50), (1, 40)), ("Street", (51, 250), (41, 240)), ("Sky", (1, 10), (241, 250))]
    assert not any(it.get("outgoing") for it in cut["pieces"])
    marked = [[ends(stretch["frames"]) for stretch in timeline["stretches"]] for timeline in cut["timelines"]]
    assert marked == [[(90, 190)], [], [(90, 190)]]
