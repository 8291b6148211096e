#!/usr/bin/env python3
"""Searches for a reader in a real Chromium, and then looks for their name in every file of its
profile. Scenes can't see what the browser keeps by itself, such as its history, its cache and the
fields of a tab that it may restore. It's skipped if there's no Chromium."""
import json
import os
import pathlib
import shutil
import socket
import subprocess
import sys
import tempfile
import time

EMAIL, PASSWORD, READER = "ines@example.com", "a-long-password", "Prycewell"
SITE = f"http://127.0.0.1:{os.environ['PORT']}"


def wait_for(what, is_done):
    deadline = time.monotonic() + 30
    while not is_done():
        assert time.monotonic() < deadline, f"Gave up waiting for {what}."
        time.sleep(0.1)


class Browser:
    """One tab, driven by the DevTools protocol. Chromium reads that from 3 and answers on 4."""

    def __init__(self, chromium, profile):
        flags = ["--headless", "--no-sandbox", "--remote-debugging-pipe", f"--user-data-dir={profile}"]
        self.process = subprocess.Popen(
            ["sh", "-c", 'exec "$@" 3<&0 4>&1 >/dev/null 2>&1', "sh", chromium, *flags, "about:blank"],
            stdin=subprocess.PIPE,
            stdout=subprocess.PIPE,
        )
        self.last_id, self.session = 0, {}
        tab = self.send("Target.createTarget", url="about:blank")
        self.session = self.send("Target.attachToTarget", **tab, flatten=True)

    def send(self, method, **params):
        self.last_id += 1
        message = {"id": self.last_id, "method": method, "params": params, **self.session}
        self.process.stdin.write(json.dumps(message).encode() + b"\0")
        self.process.stdin.flush()
        while True:
            text = bytearray()
            while (byte := self.process.stdout.read(1)) != b"\0":
                assert byte, "Chromium has stopped."
                text += byte
            if (reply := json.loads(text)).get("id") == self.last_id:
                return reply.get("result", {})

    def run(self, script):
        reply = self.send("Runtime.evaluate", expression=script, awaitPromise=True, returnByValue=True)
        return reply.get("result", {}).get("value")

    def until(self, script):
        wait_for(script, lambda: self.run(script))

    def visit(self, path):
        self.run("window.isOld = true")
        self.send("Page.navigate", url=SITE + path)
        self.until("!window.isOld && document.readyState == 'complete'")

    def call(self, export, **arguments):
        return self.run(f"""fetch('/_calls/{export}', {{
            method: 'POST',
            headers: {{'content-type': 'application/json', 'idempotency-key': crypto.randomUUID()}},
            body: JSON.stringify({json.dumps(arguments)}),
        }}).then(reply => reply.json())""")

    def close(self):
        self.session = {}
        self.send("Browser.close")
        self.process.wait(30)


def search(browser):
    browser.visit("/")
    browser.call("account/sign_in", email=EMAIL, password=PASSWORD)
    stop_id = browser.call("stops/add", details={"name": "Ashby", "place": ""})
    for title, reader in [("Mysteries", f"Mrs. {READER}"), ("Maps", "Mr. Roy")]:
        browser.call("promises/record", details={"stop_id": stop_id, "title": title, "reader": reader})

    browser.visit("/promises?sort=title")
    browser.until("document.querySelectorAll('td a').length == 2")
    browser.run("document.querySelector('input[type=search]').focus()")
    browser.send("Input.insertText", text=READER)
    browser.until("[...document.querySelectorAll('td a')].map(a => a.text).join() == 'Mysteries'")
    browser.send("Input.dispatchKeyEvent", type="keyDown", windowsVirtualKeyCode=13, text="\r")


def traces(profile):
    spellings = [READER.encode(), READER.encode("utf-16-le"), READER.lower().encode()]
    files = [path for path in pathlib.Path(profile).rglob("*") if path.is_file()]
    assert any(b"/promises?sort=title" in path.read_bytes() for path in files), "It kept no history."
    return [path.name for path in files if any(it in path.read_bytes() for it in spellings)]


def is_listening():
    with socket.socket() as probe:
        return probe.connect_ex(("127.0.0.1", int(os.environ["PORT"]))) == 0


def main():
    chromium = shutil.which("chromium")
    if not chromium:
        return print("Skipped, since there's no Chromium.")

    with tempfile.TemporaryDirectory() as data, tempfile.TemporaryDirectory() as profile:
        settings = {"DATA": data, "ADMIN_EMAIL": EMAIL, "ADMIN_PASSWORD": PASSWORD}
        server = subprocess.Popen(
            [os.environ["PROGRAM"]], env=os.environ | settings, stderr=subprocess.DEVNULL
        )
        try:
            wait_for("the server", is_listening)
            browser = Browser(chromium, profile)
            try:
                search(browser)
                browser.visit("/depot")  # Leaving a page is when its fields are saved.
            finally:
                browser.close()
        finally:
            server.kill()
            server.wait()

        if found := traces(profile):
            sys.exit(f"The reader's name is in {sorted(found)}.")


main()
