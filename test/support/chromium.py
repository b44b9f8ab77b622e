"""Drives Chromium through its DevTools pipe, for what a scene can't set up."""
import contextlib
import itertools
import json
import os
import shutil
import subprocess
import tempfile
import time

NAMES = ["chromium", "chromium-browser", "google-chrome", "chrome-headless-shell"]
PROGRAM = os.environ.get("CHROME_PATH") or next(filter(None, map(shutil.which, NAMES)), None)


class Browser:
    def __init__(self, process):
        self.process, self.ids, self.unread = process, itertools.count(1), b""

    def send(self, method, params, **session):
        wanted = next(self.ids)
        request = {"id": wanted, "method": method, "params": params, **session}
        self.process.stdin.write(json.dumps(request).encode() + b"\0")
        self.process.stdin.flush()
        while True:
            while b"\0" not in self.unread:
                more = self.process.stdout.read1()
                assert more, "Chromium has stopped"
                self.unread += more
            line, self.unread = self.unread.split(b"\0", 1)
            if (reply := json.loads(line)).get("id") == wanted:
                assert "error" not in reply, reply
                return reply["result"]


class Tab:
    """A window of its own, signed in as the client is."""

    def __init__(self, browser, client, address):
        target = browser.send("Target.createTarget", {"url": "about:blank", "newWindow": True})
        attached = browser.send("Target.attachToTarget", {**target, "flatten": True})
        self.browser, self.session = browser, attached["sessionId"]
        self.send("Emulation.setFocusEmulationEnabled", enabled=True)
        site = f"http://127.0.0.1:{client.port}"
        for cookie in client.cookie.split("; "):
            name, value = cookie.split("=", 1)
            secure = name.startswith("__")
            self.send("Network.setCookie", name=name, value=value, url=site, secure=secure)
        self.send("Page.navigate", url=site + address)

    def send(self, method, **params):
        return self.browser.send(method, params, sessionId=self.session)

    def evaluate(self, script):
        options = {"returnByValue": True, "awaitPromise": True}
        reply = self.send("Runtime.evaluate", expression=script, **options)
        assert "exceptionDetails" not in reply, reply
        return reply["result"].get("value")

    def click(self, selector):
        self.evaluate(f"document.querySelector({json.dumps(selector)}).click()")

    def text(self):
        return self.evaluate("document.body?.innerText ?? ''")

    def wait_for(self, *choices):
        """Waits until the page shows one of these texts."""
        deadline = time.monotonic() + 60
        while not any(text in self.text() for text in choices):
            assert time.monotonic() < deadline, (choices, self.text())
            time.sleep(0.1)


@contextlib.contextmanager
def opened():
    with tempfile.TemporaryDirectory(ignore_cleanup_errors=True) as profile:
        flags = ["--headless", "--remote-debugging-pipe", f"--user-data-dir={profile}"]
        if os.environ.get("STET_NO_BROWSER_SANDBOX") or os.geteuid() == 0:
            flags.append("--no-sandbox")

        # Chromium reads commands from descriptor 3, and answers on 4.
        redirected = 'exec "$@" 3<&0 4>&1 </dev/null >/dev/null 2>&1'
        command = ["sh", "-c", redirected, "sh", PROGRAM, *flags]
        with subprocess.Popen(command, stdin=subprocess.PIPE, stdout=subprocess.PIPE) as process:
            try:
                yield Browser(process)
            finally:
                process.terminate()
