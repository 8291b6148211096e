"""The built server and a real Chromium, for the scripts that need both."""
import contextlib
import json
import os
import shutil
import socket
import subprocess
import sys
import tempfile
import time

EMAIL, PASSWORD = "ines@example.com", "a-long-password"
SITE = f"http://127.0.0.1:{os.environ['PORT']}"


def wait_for(what, is_done):
    deadline = time.monotonic() + 30
    while not is_done():
        assert time.monotonic() < deadline, f"Gave up waiting for {what}."
        time.sleep(0.1)


class Browser:
    """One tab, driven by the DevTools protocol. Chromium reads that from 3 and answers on 4."""

    def __init__(self, chromium, profile):
        flags = ["--headless", "--no-sandbox", "--remote-debugging-pipe", f"--user-data-dir={profile}"]
        self.process = subprocess.Popen(
            ["sh", "-c", 'exec "$@" 3<&0 4>&1 >/dev/null 2>&1', "sh", chromium, *flags, "about:blank"],
            stdin=subprocess.PIPE,
            stdout=subprocess.PIPE,
        )
        self.last_id, self.session = 0, {}
        tab = self.send("Target.createTarget", url="about:blank")
        self.session = self.send("Target.attachToTarget", **tab, flatten=True)

    def send(self, method, **params):
        self.last_id += 1
        message = {"id": self.last_id, "method": method, "params": params, **self.session}
        self.process.stdin.write(json.dumps(message).encode() + b"\0")
        self.process.stdin.flush()
        while True:
            text = bytearray()
            while (byte := self.process.stdout.read(1)) != b"\0":
                assert byte, "Chromium has stopped."
                text += byte
            if (reply := json.loads(text)).get("id") == self.last_id:
                return reply.get("result", {})

    def run(self, script):
        reply = self.send("Runtime.evaluate", expression=script, awaitPromise=True, returnByValue=True)
        return reply.get("result", {}).get("value")

    def until(self, script):
        wait_for(script, lambda: self.run(script))

    def visit(self, path):
        self.run("window.isOld = true")
        self.send("Page.navigate", url=SITE + path)
        self.until("!window.isOld && document.readyState == 'complete'")

    def call(self, export, **arguments):
        return self.run(f"""fetch('/_calls/{export}', {{
            method: 'POST',
            headers: {{'content-type': 'application/json', 'idempotency-key': crypto.randomUUID()}},
            body: JSON.stringify({json.dumps(arguments)}),
        }}).then(reply => reply.json())""")

    def close(self):
        self.session = {}
        self.send("Browser.close")
        self.process.wait(30)


def is_listening():
    with socket.socket() as probe:
        return probe.connect_ex(("127.0.0.1", int(os.environ["PORT"]))) == 0


@contextlib.contextmanager
def signed_in_browser(profile):
    """Gives a coordinator's tab on a new server, or ends the script if there's no Chromium."""
    chromium = shutil.which("chromium")
    if not chromium:
        print("Skipped, since there's no Chromium.")
        sys.exit()

    with tempfile.TemporaryDirectory() as data:
        settings = {"DATA": data, "ADMIN_EMAIL": EMAIL, "ADMIN_PASSWORD": PASSWORD}
        server = subprocess.Popen(
            [os.environ["PROGRAM"]], env=os.environ | settings, stderr=subprocess.DEVNULL
        )
        try:
            wait_for("the server", is_listening)
            browser = Browser(chromium, profile)
            try:
                browser.visit("/")
                browser.call("account/sign_in", email=EMAIL, password=PASSWORD)
                yield browser
            finally:
                browser.close()
        finally:
            server.kill()
            server.wait()
