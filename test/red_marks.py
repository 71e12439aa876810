#!/usr/bin/env python3
"""Takes pictures of the timelines in Chromium, and looks for red wherever a stretch is uncleared."""
import json
import random
import re

from built_server import ADMIN, Browser, running
from chromium import open_tab
from timecodes import timecode

BROADCAST, ONLINE = 0, 1
WIDTHS = [360, 1280, 1920]

call = Browser().call


def film():
    """The admin stands in for Rosa, who is in Street 100–200, and refuses just broadcast."""
    call("account/sign_in", **ADMIN)
    call("takes/add", details={"name": "Dance", "frames": {"first": 1, "last": 900_000}})
    street = call("takes/add", details={"name": "Street", "frames": {"first": 1, "last": 500}})
    rosa = call("cast/list")[0]["id"]
    call("appearances/add", take_id=street, frames={"first": 100, "last": 200}, people=[rosa])
    call("release/refuse", use="broadcast")
    for choice in call("release/mine")["choices"][1:]:
        call("release/allow", seen=choice)


def cut(*pieces):
    """Each piece is a take's name, and its first and last frames."""
    text, record = "", 0
    for name, first, last in pieces:
        times = [first - 1, last, record, record + last - first + 1]
        text += f"1 {name} V C {' '.join(map(timecode, times))}\n"
        record = times[-1]
    call("importing/confirm", list=text, previewed=call("importing/preview", list=text)["ready"]["plan"])


def sign_in(tab):
    tab.visit("/")
    request = {"method": "POST", "headers": {"content-type": "application/json"}, "body": json.dumps(ADMIN)}
    assert tab.evaluate(f"fetch('/_calls/account/sign_in', {json.dumps(request)}).then(reply => reply.ok)")


def show(tab, path):
    tab.visit(path)
    tab.wait_until("document.querySelector('.use-lane')")


def move_playhead(tab, frame):
    tab.evaluate("document.querySelector('.frame-field input').select()")
    tab.send("Input.insertText", text=str(frame))
    tab.evaluate("document.activeElement.blur()")
    tab.wait_until(f"document.querySelector('.frame-details').innerText.includes('{timecode(frame - 1)}')")


def zoom_in(tab):
    """Returns the frames that are then in view."""
    showing = "document.querySelector('.position small')?.innerText"
    before = tab.evaluate(showing)
    tab.evaluate("document.querySelector('[aria-label=\"Zoom in\"]').click()")
    tab.wait_until(f"{showing} != {json.dumps(before)}")
    return tuple(map(int, re.findall(r"\d+", tab.evaluate(showing))[:2]))


def red_along(tab, use):
    """Whether each pixel along a use's timeline is red, in a row that's above any caption."""
    box = tab.evaluate(f"document.querySelectorAll('.use-lane .track')[{use}].getBoundingClientRect().toJSON()")
    row = tab.pixels(round(box["x"]), round(box["y"] + 8), round(box["width"]))
    return [red > 200 and green < 130 and green <= blue < 140 for red, green, blue in row]


def check(tab, stretches, shown, widths=WIDTHS):
    """Each stretch in view has at least two pixels of red at its place, and online has none."""
    first_shown, last_shown = shown
    for width in widths:
        tab.resize(width)
        red = red_along(tab, BROADCAST)
        scale = len(red) / (last_shown - first_shown + 1)
        for first, last in stretches:
            if first <= last_shown and last >= first_shown:
                left, right = round((first - first_shown) * scale), round((last + 1 - first_shown) * scale)
                where = f"{first}–{last} of {shown}, on {tab.evaluate('location.pathname')} at {width} pixels"
                assert sum(red[max(left - 4, 0) : right + 4]) >= 2, f"There's no red for {where}."
        assert not any(red_along(tab, ONLINE))


def check_four_minute_cuts(tab):
    for pieces, stretch in [
        ([("Dance", 1, 5900), ("Street", 3, 102)], (5998, 6000)),
        ([("Dance", 1, 5900), ("Street", 1, 100)], (6000, 6000)),
        ([("Street", 186, 285), ("Dance", 1, 5900)], (1, 15)),
    ]:
        cut(*pieces)
        for path in ["/clearance", "/cut"]:
            show(tab, path)
            check(tab, [stretch], (1, 6000))

    cut(("Dance", 1, 2999), ("Street", 200, 200), ("Dance", 3001, 6000))
    show(tab, "/clearance")
    move_playhead(tab, 3000)
    check(tab, [(3000, 3000)], (1, 6000))


def check_drawn_cut(tab, rng, length):
    """Stretches are at each end, in between, and at the edges of the view once it's zoomed in."""
    middle, reach = length // 2, length // 4
    starts = [1, middle - reach, rng.randrange(middle, middle + reach - 4), middle + reach - 1]
    stretches = [(first, first + rng.choice([0, 0, 2])) for first in starts]
    stretches.append((length - rng.choice([0, 2]), length))
    pieces, end = [], 0
    for first, last in stretches:
        pieces += [("Dance", end + 1, first - 1), ("Street", 100, 100 + last - first)]
        end = last
    cut(*pieces)

    def some_widths():
        return [360, rng.randrange(361, 2561)]

    show(tab, "/cut")
    check(tab, stretches, (1, length), some_widths())
    show(tab, "/clearance")
    for first, last in stretches:
        move_playhead(tab, min(max(rng.randint(first - 1, last + 1), 1), length))
        check(tab, stretches, (1, length), some_widths())
    move_playhead(tab, middle)
    check(tab, stretches, zoom_in(tab), some_widths())


with running(), open_tab() as tab:
    film()
    sign_in(tab)
    check_four_minute_cuts(tab)
    rng = random.Random(1)
    for length in [40, 300, 6000, 900_000]:
        check_drawn_cut(tab, rng, length)
