"""Starts the built server for a script, and calls it as the page does."""
import contextlib
import json
import os
import pathlib
import subprocess
import tarfile
import tempfile
import time
import urllib.request

URL = os.environ["URL"]
ADMIN = {"email": "admin@example.com", "password": "a-password"}
MAIL_SETTINGS = {"SMTP", "SMTP_LOGIN", "MAIL_FROM", "SITE_URL"}


class Browser:
    """One person's cookies."""

    def __init__(self):
        self.opener = urllib.request.build_opener(
            urllib.request.ProxyHandler({}), urllib.request.HTTPCookieProcessor()
        )

    def call(self, export, **arguments):
        headers = {"content-type": "application/json", "origin": URL}
        request = urllib.request.Request(f"{URL}/_calls/{export}", json.dumps(arguments).encode(), headers)
        with self.opener.open(request, timeout=30) as reply:
            return json.load(reply)


def wait_for(what, find):
    for _ in range(300):
        if found := find():
            return found
        time.sleep(0.1)
    raise SystemExit(f"gave up waiting for {what}")


def is_up():
    try:
        Browser().opener.open(f"{URL}/healthz").close()
        return True
    except OSError:
        return False


@contextlib.contextmanager
def running(archive=None, **settings):
    """Runs the server with an admin, no data but the archive's, and no mail settings but these. Gives
    its log's path."""
    inherited = {name: value for name, value in os.environ.items() if name not in MAIL_SETTINGS}
    with tempfile.TemporaryDirectory() as data, tempfile.NamedTemporaryFile() as log:
        if archive:
            with tarfile.open(archive) as saved:
                saved.extractall(data)
        settings = {"DATA": data, "ADMIN_EMAIL": ADMIN["email"], "ADMIN_PASSWORD": ADMIN["password"]} | settings
        server = subprocess.Popen([os.environ["PROGRAM"]], env=inherited | settings, stderr=log)
        try:
            wait_for("the server to start", is_up)
            yield pathlib.Path(log.name)
        finally:
            server.terminate()
            server.wait()
