"""Drives Chromium over its debugging pipe, for a script that has to read the pixels that are drawn."""
import base64
import contextlib
import json
import os
import pathlib
import shutil
import subprocess
import tempfile
import zlib

from built_server import URL, wait_for


class Tab:
    def __init__(self, commands, replies):
        self.commands, self.replies, self.unread, self.sent, self.session = commands, replies, b"", 0, {}
        target = self.send("Target.createTarget", url="about:blank")
        self.session = self.send("Target.attachToTarget", flatten=True, **target)

    def send(self, method, **params):
        self.sent += 1
        command = {"id": self.sent, "method": method, "params": params} | self.session
        self.commands.write(json.dumps(command).encode() + b"\0")
        self.commands.flush()
        while True:
            while b"\0" not in self.unread:
                more = self.replies.read1()
                assert more, "Chromium has stopped"
                self.unread += more
            message, self.unread = self.unread.split(b"\0", 1)
            reply = json.loads(message)
            if reply.get("id") == self.sent:
                assert "result" in reply, reply
                return reply["result"]

    def evaluate(self, script):
        reply = self.send("Runtime.evaluate", expression=script, returnByValue=True, awaitPromise=True)
        assert "exceptionDetails" not in reply, reply
        return reply["result"].get("value")

    def wait_until(self, script):
        wait_for(script, lambda: self.evaluate(f"Boolean({script})"))

    def visit(self, path):
        self.send("Page.navigate", url=URL + path)
        self.wait_until(f"location.pathname == '{path}' && document.readyState == 'complete'")

    def resize(self, width):
        self.send("Emulation.setDeviceMetricsOverride", width=width, height=1000, deviceScaleFactor=1, mobile=False)

    def pixels(self, x, y, width):
        """One row of a picture of the window, as each pixel's red, green and blue."""
        clip = {"x": x, "y": y, "width": width, "height": 1, "scale": 1}
        return only_row(base64.b64decode(self.send("Page.captureScreenshot", clip=clip)["data"]))


def only_row(png):
    size, packed, at = {2: 3, 6: 4}[png[25]], b"", 8
    while at < len(png):
        length = int.from_bytes(png[at : at + 4], "big")
        if png[at + 4 : at + 8] == b"IDAT":
            packed += png[at + 8 : at + 8 + length]
        at += length + 12

    # With no row above, each of PNG's filters has taken away none, half or all of the byte to the left.
    kind, *row = zlib.decompress(packed)
    halves = [0, 2, 0, 1, 2][kind]
    for i in range(size, len(row)):
        row[i] = (row[i] + row[i - size] * halves // 2) % 256
    return [row[i : i + 3] for i in range(0, len(row), size)]


@contextlib.contextmanager
def open_tab():
    """Skips the script if there's no Chromium."""
    program = next(filter(None, map(shutil.which, ["chromium", "chromium-browser", "google-chrome"])), None)
    if not program:
        pathlib.Path(os.environ["SKIP_FILE"]).write_text("Chromium isn't on the PATH.")
        raise SystemExit(0)

    with tempfile.TemporaryDirectory(ignore_cleanup_errors=True) as profile:
        # It only opens our own page, and its sandbox doesn't start as root. Its pipes are files 3 and 4.
        flags = ["--headless", "--no-sandbox", "--no-proxy-server", "--disable-background-networking"]
        flags += ["--remote-debugging-pipe", f"--user-data-dir={profile}"]
        command = ["sh", "-c", 'exec "$@" 3<&0 4>&1 </dev/null >/dev/null 2>&1', "sh", program, *flags]
        with subprocess.Popen(command, stdin=subprocess.PIPE, stdout=subprocess.PIPE) as browser:
            try:
                yield Tab(browser.stdin, browser.stdout)
            finally:
                browser.terminate()
