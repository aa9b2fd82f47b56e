#!/usr/bin/env python3
"""Restores a large backup in Chromium, with too little room or while the browser is killed.

The page tests can do neither. However it goes, the book has to open as all the old one or all the
backup, and agree with whatever the page said.
"""
import fcntl
import http.server
import json
import os
import shutil
import signal
import subprocess
import sys
import tempfile
import threading
import time

CHROMIUM = os.environ.get("CHROME_PATH") or shutil.which("chromium")

RESTORED, FAILED = "The backup is restored.", "The restore failed"
OLD = "Q: Pay at most ₹3,220 a tonne: 1 block bought, weighing 5 t"
NEW = "R: Pay at most ₹2,393 a tonne: 3,000 blocks bought, weighing 15,000 t"


def backup(quarry, count, good, selling_rate):
    day, face = "2026-01-01", {"length": 200, "width": 100}
    purchase = {"quarry": quarry, "bought_on": day, "weight": 5, "price": 2500, "freight": 500}
    sawing = {"cut": {**face, "thickness": 30, "kerf": 7}, "good": good, "cracked": 24 - good}
    log = [
        {"id": 1, "day": day, "work": {"sawn": sawing}},
        {"id": 2, "day": day, "work": {"finished": "shape"}},
    ]
    blocks = [
        {"id": mark, "purchase": {**purchase, "mark": mark, "size": {**face, "height": 100}}, "entries": log}
        for mark in (f"{quarry}-{i}" for i in range(count))
    ]
    return {"yard_terms": {"selling_rate": selling_rate}, "blocks": blocks}


class Site(http.server.SimpleHTTPRequestHandler):
    def translate_path(self, path):
        file = os.environ["SITE"] + path.split("?")[0]
        return file if os.path.isfile(file) else os.environ["SITE"] + "/index.html"

    def log_message(self, *_):
        pass


class Browser:
    """One tab, driven by the DevTools protocol. The browser is killed when its `with` ends."""

    def __init__(self, folder):
        self.folder, self.calls, self.unread = folder, 0, b""
        (commands, self.commands), (self.replies, replies) = os.pipe(), os.pipe()

        def number_the_pipes():
            for number, end in enumerate([fcntl.fcntl(end, fcntl.F_DUPFD, 5) for end in (commands, replies)]):
                os.dup2(end, 3 + number)

        self.process = subprocess.Popen(
            [CHROMIUM, "--headless", "--no-sandbox", "--remote-debugging-pipe", f"--user-data-dir={folder}/profile"],
            preexec_fn=number_the_pipes, close_fds=False, start_new_session=True,
            env={**os.environ, "TMPDIR": folder}, stdout=subprocess.DEVNULL, stderr=subprocess.DEVNULL,
        )
        os.close(commands), os.close(replies)
        self.tab = {}

    def __enter__(self):
        target = self.call("Target.createTarget", url="about:blank")
        self.tab = self.call("Target.attachToTarget", flatten=True, **target)
        self.call("Page.enable")
        return self

    def __exit__(self, *_):
        os.killpg(self.process.pid, signal.SIGKILL)
        self.process.wait()
        os.close(self.commands), os.close(self.replies)

    def send(self, method, **params):
        self.calls += 1
        message = {"id": self.calls, "method": method, "params": params, **self.tab}
        os.write(self.commands, json.dumps(message).encode() + b"\0")
        return self.calls

    def call(self, method, **params):
        number = self.send(method, **params)
        while True:
            while b"\0" not in self.unread:
                self.unread += os.read(self.replies, 1 << 16) or sys.exit("Chromium has gone")
            text, self.unread = self.unread.split(b"\0", 1)
            message = json.loads(text)
            if message.get("method") == "Page.javascriptDialogOpening":
                self.send("Page.handleJavaScriptDialog", accept=True)
            if message.get("id") == number:
                return message["result"]

    def evaluate(self, script):
        return self.call("Runtime.evaluate", expression=script)["result"]

    def texts(self, selector):
        return self.evaluate(f"[...document.querySelectorAll('{selector}')].map(e => e.innerText).join(': ')")["value"]

    def wait_for(self, selector):
        deadline = time.monotonic() + 60
        while not self.texts(selector):
            assert time.monotonic() < deadline, f"the page never showed {selector}"
            time.sleep(0.01)
        return self.texts(selector)

    def visit(self, address):
        self.call("Page.navigate", url=URL + address)
        self.wait_for("h1")

    def start_restoring(self, book):
        with open(f"{self.folder}/backup.json", "w") as file:
            json.dump(book, file)
        self.visit("/settings")
        field = self.evaluate("document.querySelector('input[type=file]')")
        self.call("DOM.setFileInputFiles", files=[file.name], objectId=field["objectId"])
        self.wait_for("dialog .danger")
        self.evaluate("document.querySelector('dialog .danger').click()")

    def book(self):
        self.visit("/")
        cards = self.texts("[role=alert], article h3, .ceiling strong")
        self.visit(f"/quarry?name={cards[:1]}")
        return f"{cards}: {self.texts('header hgroup p')}"


def try_restoring(quota=None, kill_after=None):
    with tempfile.TemporaryDirectory(ignore_cleanup_errors=True) as folder:
        with Browser(folder) as browser:
            if quota:
                browser.call("Storage.overrideQuotaForOrigin", origin=URL, quotaSize=quota)
            browser.start_restoring(backup("Q", 1, 24, 60))
            browser.wait_for(".toasts [data-kind]")
            assert browser.book() == OLD

            browser.start_restoring(backup("R", 3000, 12, 100))
            if kill_after is None:
                browser.wait_for(".toasts [data-kind]")
            else:
                time.sleep(kill_after)
            said = browser.texts(".toasts [data-kind]").split("\n")[0]
            if quota:
                assert said.startswith(FAILED), f"with too little room, it said {said!r}"
                assert browser.book() == OLD
            else:
                assert said == RESTORED or (said == "" and kill_after is not None), f"it said {said!r}"

        with Browser(folder) as browser:
            found = browser.book()

    print(f"quota {quota}, killed after {kill_after}: it said {said!r}, and opened on {found}")
    assert found in ([OLD] if quota else [NEW] if said else [OLD, NEW])


if not CHROMIUM:
    with open(os.environ["SKIP_FILE"], "w") as reason:
        reason.write("It needs Chromium.")
    sys.exit()

server = http.server.ThreadingHTTPServer(("127.0.0.1", 0), Site)
URL = f"http://127.0.0.1:{server.server_port}"
server.handle_error = lambda *_: None  # A browser that's killed hangs up.
threading.Thread(target=server.serve_forever, daemon=True).start()

try_restoring()
try_restoring(quota=300_000)
for seconds in [0.05, 0.1, 0.2, 0.4]:
    try_restoring(kill_after=seconds)
