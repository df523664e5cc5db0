# Drives Chromium over its DevTools pipe, for what a scene's tab can't tell: where each character
# is drawn, and how long the built page takes.
import json
import os
import select
import shutil
import subprocess
import sys
import time
from contextlib import contextmanager

PATIENCE = 60  # seconds


class Tab:
    def __init__(self, process):
        self.process, self.unread, self.count, self.session = process, b"", 0, {}
        target = self.send("Target.createTarget", url="about:blank")
        self.session = self.send("Target.attachToTarget", **target, flatten=True)

    def send(self, method, **params):
        self.count += 1
        request = {"id": self.count, "method": method, "params": params, **self.session}
        self.process.stdin.write(json.dumps(request).encode() + b"\0")
        while True:
            while b"\0" not in self.unread:
                assert select.select([self.process.stdout], [], [], PATIENCE)[0], "the tab is frozen"
                self.unread += self.process.stdout.read(1 << 20) or sys.exit("Chromium has ended")
            message, self.unread = self.unread.split(b"\0", 1)
            if (reply := json.loads(message)).get("id") == self.count:
                if "error" in reply:
                    raise ConnectionError(reply["error"])
                return reply["result"]

    def evaluate(self, code):
        reply = self.send("Runtime.evaluate", expression=code, awaitPromise=True, returnByValue=True)
        assert "exceptionDetails" not in reply, reply
        return reply["result"].get("value")

    def wait_for_frame(self):
        self.evaluate("new Promise(done => requestAnimationFrame(() => setTimeout(done)))")

    def wait_until(self, condition):
        deadline = time.monotonic() + PATIENCE
        while time.monotonic() < deadline:
            try:
                if self.evaluate(f"Boolean({condition})"):
                    return self.wait_for_frame()
            except ConnectionError:
                pass  # The tab is between two documents.
            time.sleep(0.02)
        raise AssertionError(f"never true: {condition}")

    def sign_in(self, client):
        for cookie in client.cookies:
            name, value = cookie.split("=", 1)
            self.send("Network.setCookie", name=name, value=value, url=os.environ["URL"], secure=name.startswith("__"))

    def load(self, method, **params):
        self.evaluate("window.isOld = true")
        self.send(method, **params)
        self.wait_until("!window.isOld && document.readyState == 'complete' && document.querySelector('main')")

    def visit(self, address):
        self.load("Page.navigate", url=os.environ["URL"] + address)

    def resize(self, width):
        self.send("Emulation.setDeviceMetricsOverride", width=width, height=800, deviceScaleFactor=1, mobile=False)
        self.wait_for_frame()


@contextmanager
def open_tab():
    program = os.environ.get("CHROME_PATH") or os.environ.get("CHROME") or shutil.which("chromium")
    assert program, "this needs Chromium, on PATH or in CHROME_PATH"
    flags = "--headless --no-sandbox --disable-gpu --remote-debugging-pipe --user-data-dir=profile"
    command = f'exec "$0" {flags} 3<&0 4>&1 </dev/null >/dev/null 2>&1'
    process = subprocess.Popen(["sh", "-c", command, program], stdin=subprocess.PIPE, stdout=subprocess.PIPE, bufsize=0)
    try:
        yield Tab(process)
    finally:
        process.terminate()
        process.wait()
