#!/usr/bin/env python3
"""Imports an edit list of 999 events on the built server, and then the largest lists that it takes,
and undoes one."""
import time
import urllib.error

from built_server import ADMIN, Browser, running
from timecodes import timecode

MOST_BYTES = 500_000

call = Browser().call


def times(record):
    """Street 96–105, at this many frames into the recording."""
    return f"10:00:03:20 10:00:04:05 {timecode(record)} {timecode(record + 10)}"


def timed(export, **arguments):
    started = time.monotonic()
    reply = call(export, **arguments)
    seconds = time.monotonic() - started
    print(f"{export} took {seconds:.2f} s.")
    assert seconds < 5
    return reply


def check_import(text, events, step):
    """Each event begins `step` frames after the last, and shows Rosa in its last six."""
    preview = timed("importing/preview", list=text)["ready"]
    length = (events - 1) * step + 10
    assert preview["after"]["length"] == length
    assert preview["after"]["uncleared"][0] == {"use": "broadcast", "frames": events * 6}

    timed("importing/confirm", list=text, previewed=preview["plan"])
    cut = timed("overview/get")
    assert len(cut["pieces"]) == preview["after"]["pieces"] and cut["pieces"][-1]["place"]["last"] == length
    stretches = [stretch["frames"] for stretch in cut["timelines"][0]["stretches"]]
    assert stretches == [{"first": i * step + 5, "last": i * step + 10} for i in range(events)]


def main():
    call("account/sign_in", **ADMIN)
    details = {"name": "S", "frames": {"first": 1, "last": 500}, "start": "10:00:00:00"}
    street, rosa = call("takes/add", details=details), call("cast/add_untraced", name="Rosa")
    call("appearances/add", take_id=street, frames={"first": 100, "last": 200}, people=[rosa])

    check_import("".join(f"{i + 1:03}  S  V  C  {times(90_000 + i * 10)}\r\n" for i in range(999)), 999, 10)

    # The shortest events, with gaps between them, give the most pieces. The second time, as many are replaced.
    events = MOST_BYTES // len(f"1 S V C {times(0)}\n")
    largest = "".join(f"1 S V C {times(i * 11)}\n" for i in range(events)).ljust(MOST_BYTES)
    check_import(largest, events, 11)
    replaced = call("cut/pieces")
    check_import(largest, events, 11)

    undo = timed("undoing/preview")
    assert (undo["pieces"], undo["length"]) == (2 * events - 1, 11 * events - 1)
    timed("undoing/confirm", previewed=undo)
    assert call("cut/pieces") == replaced

    # The first edit after an import also ends its undo.
    check_import(largest, events, 11)
    timed("cut/add", take_id=street, frames={"first": 1, "last": 1})
    assert timed("undoing/is_offered") is False

    assert len(timed("importing/preview", list="1\n" * (MOST_BYTES // 2))["faulty"]) == MOST_BYTES // 2
    quoted = f">\u00a0{times(0)}\n"
    lines = MOST_BYTES // len(quoted.encode())
    assert len(timed("importing/preview", list=quoted * lines)["faulty"]) == lines
    try:
        call("importing/preview", list=largest + " ")
        raise SystemExit("a list that's too large was taken")
    except urllib.error.HTTPError as refusal:
        assert refusal.code == 400


with running():
    main()
