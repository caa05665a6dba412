#!/usr/bin/env python3
"""Drags the view with the right button, which a test's tab can't hold down.

It drives the built page in Chromium, and feels for the town hall's plaque with the chisel, as
site/src/picture.tests does.
"""
import functools
import http.server
import json
import os
import shutil
import signal
import subprocess
import tempfile
import threading
import time


class QuietHandler(http.server.SimpleHTTPRequestHandler):
    def log_message(self, *_):
        pass


class Page:
    """A page in Chromium, which takes DevTools commands on file 3 and answers on file 4."""

    def __init__(self, profile):
        program = os.environ.get("CHROME") or os.environ.get("CHROME_PATH") or shutil.which("chromium")
        assert program, "Chromium wasn't found"
        flags = ["--headless", "--disable-gpu", "--remote-debugging-pipe", f"--user-data-dir={profile}"]
        flags += ["--disable-background-networking", "--disable-component-update"]
        if os.environ.get("STET_NO_BROWSER_SANDBOX") == "1":
            flags.append("--no-sandbox")
        command = ["sh", "-c", 'exec "$@" 3<&0 4>&1 </dev/null >/dev/null 2>&1', "sh", program, *flags]
        self.browser = subprocess.Popen(command, stdin=subprocess.PIPE, stdout=subprocess.PIPE)
        self.session, self.sent = {}, 0

    def send(self, method, **params):
        self.sent += 1
        message = {"id": self.sent, "method": method, "params": params, **self.session}
        self.browser.stdin.write(json.dumps(message).encode() + b"\0")
        self.browser.stdin.flush()
        while True:
            reply = json.loads(b"".join(iter(self.read_byte, b"\0")))
            if reply.get("id") == self.sent:
                assert "result" in reply, reply
                return reply["result"]

    def read_byte(self):
        byte = self.browser.stdout.read(1)
        assert byte, "Chromium has stopped"
        return byte

    def visit(self, address):
        target = self.send("Target.createTarget", url="about:blank")
        self.session = self.send("Target.attachToTarget", flatten=True, **target)
        self.send("Emulation.setDeviceMetricsOverride", width=1000, height=520, deviceScaleFactor=1, mobile=False)
        self.send("Page.navigate", url=address)
        while not self.value_of("document.querySelector('canvas')?.clientWidth === 680"):
            time.sleep(0.1)

    def value_of(self, expression):
        return self.send("Runtime.evaluate", expression=expression, awaitPromise=True)["result"].get("value")

    def button(self, label, action):
        """Does something to a button, once the page has caught up with the steps before."""
        self.value_of("new Promise(done => requestAnimationFrame(() => requestAnimationFrame(done)))")
        is_match = f"it => (it.ariaLabel ?? it.textContent.trim()) === '{label}'"
        return self.value_of(f"[...document.querySelectorAll('button')].find({is_match}).{action}")

    def drag(self, button, *path):
        kinds = ["mousePressed"] + ["mouseMoved"] * (len(path) - 1) + ["mouseReleased"]
        for kind, (x, y) in zip(kinds, [*path, path[-1]]):
            self.send("Input.dispatchMouseEvent", type=kind, x=x, y=y, button=button, clickCount=1)

    def has_piece_at(self, x, y):
        self.drag("left", (x, y))
        is_removed = self.button("Undo", "disabled") is False
        self.button("Undo", "click()")
        return is_removed

    def close(self):
        self.browser.stdin.close()  # Chromium ends when its pipe does.
        try:
            self.browser.wait(20)
        except subprocess.TimeoutExpired:
            self.browser.kill()


def check(page):
    page.button("Remove", "click()")
    page.button("Zoom in", "click()")

    # The plaque now covers the pixels from (264, 150) to (416, 226).
    assert page.has_piece_at(270, 220) and not page.has_piece_at(470, 340)

    page.drag("right", (340, 190), (370, 250), (400, 310))
    assert page.button("Undo", "disabled") is True, "the right button used the tool"

    # It has followed the pointer, and covers (324, 270) to (476, 346).
    assert page.has_piece_at(330, 276) and page.has_piece_at(470, 340)
    assert not any(page.has_piece_at(*at) for at in [(318, 300), (482, 300), (400, 254), (400, 362)])


def give_up(*_):
    raise TimeoutError("the page didn't answer")


def main():
    signal.signal(signal.SIGALRM, give_up)
    signal.alarm(240)
    handler = functools.partial(QuietHandler, directory=os.environ["SITE"])
    server = http.server.ThreadingHTTPServer(("127.0.0.1", 0), handler)
    threading.Thread(target=server.serve_forever, daemon=True).start()

    with tempfile.TemporaryDirectory(ignore_cleanup_errors=True) as profile:
        page = Page(profile)
        try:
            page.visit(f"http://127.0.0.1:{server.server_port}/")
            check(page)
        finally:
            page.close()


main()
