#!/usr/bin/env python3
"""Gives the built server a shoot far larger than a music video's, and compares its timelines with
those found by playing the cut a frame at a time. Then deletes it all, and looks for every frame in
the removals."""
import random
import time

from built_server import ADMIN, Browser, running

PEOPLE, TAKES, APPEARANCES_PER_TAKE, PIECES, TAKE_LENGTH = 100, 100, 8, 600, 2000

call = Browser().call
chance = random.Random(1)


def some_frames(longest):
    first = chance.randint(1, TAKE_LENGTH)
    return {"first": first, "last": min(TAKE_LENGTH, first + chance.randrange(longest))}


def each_frame(span):
    return range(span["first"], span["last"] + 1)


def film(people):
    """Returns who is in which frames, by take."""
    log = {}
    for number in range(TAKES):
        details = {"name": f"Take {number}", "frames": {"first": 1, "last": TAKE_LENGTH}}
        take = call("takes/add", details=details)
        log[take] = []
        for _ in range(APPEARANCES_PER_TAKE):
            group, frames = chance.sample(people, chance.randint(1, 6)), some_frames(300)
            call("appearances/add", take_id=take, frames=frames, people=group)
            log[take].append((group, each_frame(frames)))
    return log


def build_cut(log):
    """Returns who is in each frame of the cut."""
    played = []
    for _ in range(PIECES):
        take, frames = chance.choice(list(log)), some_frames(120)
        call("cut/add", take_id=take, frames=frames)
        for frame in each_frame(frames):
            played.append({who for group, logged in log[take] if frame in logged for who in group})
    return played


def check(timeline, missing):
    """`missing` has the people who haven't agreed, for each frame of the cut."""
    runs = []
    for frame, people in enumerate(missing, 1):
        if people and runs and runs[-1]["last"] == frame - 1:
            runs[-1]["last"] = frame
        elif people:
            runs.append({"first": frame, "last": frame})
    assert runs and [stretch["frames"] for stretch in timeline["stretches"]] == runs

    named = [set() for _ in missing]
    for track in (track for stretch in timeline["stretches"] for track in stretch["missing"]):
        for frame in (frame for span in track["spans"] for frame in each_frame(span)):
            named[frame - 1].add(track["person_id"])
    assert named == missing


def delete_everything(log, names):
    """`names` has each person's name, by id."""
    for placed in call("cut/pieces"):
        call("cut/remove", seen=placed["piece"])
    expected = {}
    for take in call("takes/list"):
        call("takes/delete", seen=take)
        for group, frames in log[take["id"]]:
            for who in group:
                expected.setdefault((names[who], take["details"]["name"]), set()).update(frames)

    for removal in call("removals/list"):
        lost = [frame for span in removal["lost"]["frames"] for frame in each_frame(span)]
        assert lost == sorted(expected.pop((removal["person"], removal["lost"]["take_name"])))
    assert not expected


def shoot():
    call("account/sign_in", **ADMIN)
    admin = call("cast/list")[0]["id"]
    call("release/allow", seen={"use": "online", "answer": "unanswered", "revision": 0})
    extras = [call("cast/add_untraced", name=f"Extra {number}") for number in range(PEOPLE - 1)]
    log = film([admin] + extras)
    played = build_cut(log)

    started = time.monotonic()
    broadcast, online, advertising = call("overview/get")["timelines"]
    seconds = time.monotonic() - started
    print(f"The timelines for {len(played)} frames took {seconds:.2f} s.")
    assert seconds < 5
    check(broadcast, played)
    check(online, [people - {admin} for people in played])
    check(advertising, played)

    told = [frame for span in call("screen_time/mine")["in_cut"] for frame in each_frame(span)]
    assert told and told == [frame for frame, people in enumerate(played, 1) if admin in people]

    delete_everything(log, {member["id"]: member["name"] for member in call("cast/list")})


with running():
    shoot()
