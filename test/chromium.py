"""A real Chromium, for what a page test can't show: tabs that really run at once, and a crash."""
import contextlib
import functools
import http.server
import json
import os
import signal
import subprocess
import threading
import time


class Site(http.server.SimpleHTTPRequestHandler):
    def log_message(self, *_):
        pass


def serve(folder):
    handler = functools.partial(Site, directory=folder)
    server = http.server.ThreadingHTTPServer(("127.0.0.1", 0), handler)
    threading.Thread(target=server.serve_forever, daemon=True).start()
    return f"http://127.0.0.1:{server.server_port}"


def wait_until(condition, what):
    deadline = time.monotonic() + 60
    while not condition():
        assert time.monotonic() < deadline, f"gave up waiting until {what}"
        time.sleep(0.05)


class Browser:
    """Chromium, driven over its debugging pipe. It's killed when its `with` ends."""

    def __init__(self, profile):
        command = [
            os.environ.get("CHROME_PATH", "chromium"),
            "--headless",
            "--no-sandbox",
            "--disable-background-networking",
            "--remote-debugging-pipe",
            f"--user-data-dir={profile}",
        ]
        self.process = subprocess.Popen(
            ["sh", "-c", 'exec "$@" 3<&0 4>&1 </dev/null >/dev/null 2>&1', "sh", *command],
            stdin=subprocess.PIPE,
            stdout=subprocess.PIPE,
            start_new_session=True,
        )

    def __enter__(self):
        return self

    def __exit__(self, *_):
        os.killpg(self.process.pid, signal.SIGKILL)
        self.process.wait()

    def call(self, method, session={}, **params):
        request = {"id": 1, "method": method, "params": params, **session}
        self.process.stdin.write(json.dumps(request).encode() + b"\0")
        self.process.stdin.flush()
        while True:
            message = json.loads(b"".join(iter(lambda: self.process.stdout.read(1) or b"\0", b"\0")))
            if "id" in message:
                assert "result" in message, message
                return message["result"]


class Tab:
    def __init__(self, browser, address):
        self.browser = browser
        self.target = browser.call("Target.createTarget", url="about:blank")
        self.session = browser.call("Target.attachToTarget", flatten=True, **self.target)
        self.visit(address)

    def visit(self, address):
        self.evaluate("window.isLeft = true")
        self.browser.call("Page.navigate", self.session, url=address)
        wait_until(self.is_drawn, f"{address} is drawn")

    def is_drawn(self):
        # A call fails if the page is replaced under it.
        with contextlib.suppress(AssertionError):
            return self.evaluate("!window.isLeft && !!document.querySelector('.cell')")

    def close(self):
        self.browser.call("Target.closeTarget", **self.target)

    def evaluate(self, expression):
        reply = self.browser.call(
            "Runtime.evaluate", self.session, expression=expression, returnByValue=True
        )
        assert "exceptionDetails" not in reply, reply
        return reply["result"].get("value")

    def click(self, selector):
        self.evaluate(f"document.querySelector({json.dumps(selector)}).click()")

    def texts(self, selector):
        return self.evaluate(
            f"[...document.querySelectorAll({json.dumps(selector)})].map(it => it.textContent)"
        )

    def heights(self):
        return self.texts(".cell .height")
