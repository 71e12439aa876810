#!/usr/bin/env python3
"""Starts the built server as README.md says to, and brings in performers by the mail in its log."""
import pathlib
import re
import urllib.error

from built_server import ADMIN, URL, Browser, running, wait_for

ANN = {"email": "ann@example.com", "password": "anns-password"}
BO = {"email": "bo@example.com", "password": "bos-password"}


def readme_settings():
    readme = (pathlib.Path(__file__).resolve().parent.parent / "README.md").read_text("utf-8")
    command = next(line for line in readme.splitlines() if line.endswith(" tmp/main"))
    return dict(re.findall(r"(\w+)=(\S+)", command))


def mailed(log, address, pattern):
    """Returns the pattern's group, from the first line of the mail to this address."""
    mail = re.compile(f'to "{re.escape(address)}".*\n.*? mail: +"?{pattern}')
    return wait_for(f"mail to {address}", lambda: mail.search(log.read_text()))[1]


def invite_ann(editor):
    editor.call("people/invite", name="Ann", email=ANN["email"], role="performer")


def online_answers(editor):
    return {member["name"]: member["permission"]["online"] for member in editor.call("cast/list")}


def check_refused_for_mail(attempt):
    try:
        attempt()
    except urllib.error.HTTPError as refusal:
        assert refusal.code == 403 and "This site can't send email yet." in refusal.read().decode()
    else:
        raise SystemExit("someone was left waiting for mail that can't come")


settings = readme_settings()
with running(**settings) as log:
    editor, ann, bo = Browser(), Browser(), Browser()
    editor.call("account/sign_in", email=settings["ADMIN_EMAIL"], password=settings["ADMIN_PASSWORD"])
    invite_ann(editor)
    code = mailed(log, ANN["email"], re.escape(URL) + r'/reset#(\w+)"')
    ann.call("reset/set_password", code=code, password=ANN["password"])
    ann.call("account/sign_in", **ANN)
    ann.call("release/allow", seen=ann.call("release/mine")["choices"][1])

    bo.call("account/join", name="Bo", code=None, **BO)
    bo.call("account/join", name="Bo", code=mailed(log, BO["email"], r"([\w-]+)\n"), **BO)
    bo.call("release/refuse", use="online")
    assert online_answers(editor) == {"Admin": "unanswered", "Ann": "allowed", "Bo": "refused"}

# A link in the log lets its reader sign in, so none is printed unless that was asked for.
with running() as log:
    editor = Browser()
    editor.call("account/sign_in", **ADMIN)
    check_refused_for_mail(lambda: invite_ann(editor))
    check_refused_for_mail(lambda: Browser().call("account/join", name="Bo", code=None, **BO))
    assert online_answers(editor) == {"Admin": "unanswered"}
    wait_for("a warning in the log", lambda: "nobody can join, be invited" in log.read_text())
    assert "/reset#" not in log.read_text()
