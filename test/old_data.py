#!/usr/bin/env python3
"""Opens data that earlier releases saved."""
import pathlib

from built_server import ADMIN, Browser, running

call = Browser().call


def ends(span):
    return span["first"], span["last"]


# The cut is Sky 11–50, Street 51–250 and Sky 1–10. The admin is logged in Street 100–200, and allows
# just online use.
with running(archive=pathlib.Path(__file__).parent / "data/before_importing.tar.gz"):
    call("account/sign_in", **ADMIN)
    assert [take["details"]["start"] for take in call("takes/list")] == ["00:00:00:00"] * 2

    cut = call("overview/get")
    pieces = [(it["own"]["take_name"], ends(it["piece"]["frames"]), ends(it["place"])) for it in cut["pieces"]]
    assert pieces == [("Sky", (11, 50), (1, 40)), ("Street", (51, 250), (41, 240)), ("Sky", (1, 10), (241, 250))]
    assert not any(it.get("outgoing") for it in cut["pieces"])
    marked = [[ends(stretch["frames"]) for stretch in timeline["stretches"]] for timeline in cut["timelines"]]
    assert marked == [[(90, 190)], [], [(90, 190)]]
    assert call("undoing/is_offered") is False

# This cut was imported over one that was built by hand.
with running(archive=pathlib.Path(__file__).parent / "data/before_undoing.tar.gz"):
    call("account/sign_in", **ADMIN)
    cut = call("cut/pieces")
    shots = [[(it[side]["take_name"], ends(it[side]["shot"]["frames"])) for side in ("outgoing", "own") if side in it] for it in cut]
    assert shots == [[("Street", (1, 95))], [("Street", (96, 105)), ("Roof", (1101, 1150))], []]
    assert [ends(it["place"]) for it in cut] == [(1, 95), (96, 145), (146, 170)]
    assert call("undoing/is_offered") is False

    text = "001 ROOF V C 00:00:00:00 00:00:02:00 01:00:00:00 01:00:02:00"
    call("importing/confirm", list=text, previewed=call("importing/preview", list=text)["ready"]["plan"])
    call("undoing/confirm", previewed=call("undoing/preview"))
    assert call("cut/pieces") == cut
