"""Plays in Chromium, kills it, and checks that every move is there when it's started again.

A page test can't kill its browser. This waits on real time, so the gate leaves it out. From the
project's top: `stet build && python3 slow/killed_browser.py`.
"""
import http.server
import json
import os
import signal
import subprocess
import sys
import tempfile
import threading
import time


class Site(http.server.SimpleHTTPRequestHandler):
    def __init__(self, *arguments):
        super().__init__(*arguments, directory="site/tmp/site")

    def log_message(self, *_):
        pass


class Browser:
    """Chromium with one tab, driven over its debugging pipe. It's killed when its `with` ends."""

    def __init__(self, profile):
        command = [
            os.environ.get("CHROME_PATH", "chromium"),
            "--headless",
            "--no-sandbox",
            "--disable-background-networking",
            "--remote-debugging-pipe",
            f"--user-data-dir={profile}",
        ]
        self.process = subprocess.Popen(
            ["sh", "-c", 'exec "$@" 3<&0 4>&1 </dev/null >/dev/null 2>&1', "sh", *command],
            stdin=subprocess.PIPE,
            stdout=subprocess.PIPE,
            start_new_session=True,
        )
        self.session = {}

    def __enter__(self):
        return self

    def __exit__(self, *_):
        os.killpg(self.process.pid, signal.SIGKILL)
        self.process.wait()

    def call(self, method, **params):
        request = {"id": 1, "method": method, "params": params, **self.session}
        self.process.stdin.write(json.dumps(request).encode() + b"\0")
        self.process.stdin.flush()
        while True:
            message = json.loads(b"".join(iter(lambda: self.process.stdout.read(1) or b"\0", b"\0")))
            if "id" in message:
                return message["result"]

    def evaluate(self, expression):
        reply = self.call("Runtime.evaluate", expression=expression, returnByValue=True)
        assert "exceptionDetails" not in reply, reply
        return reply["result"].get("value")

    def open(self, address):
        target = self.call("Target.createTarget", url=address)
        self.session = self.call("Target.attachToTarget", flatten=True, **target)
        time.sleep(4)

    def click(self, selector):
        self.evaluate(f"document.querySelector({json.dumps(selector)}).click()")
        time.sleep(0.3)

    def follow_hints(self, count):
        for _ in range(3 * count):
            self.click("#hint")

    def heights(self):
        return self.evaluate(
            "[...document.querySelectorAll('.cell .height')].map(it => it.textContent).join(' ')"
        )


def survives(site, level):
    with tempfile.TemporaryDirectory() as profile:
        with Browser(profile) as browser:
            # Chromium writes a site's first save to disk soon, and holds later ones for a minute.
            browser.open(f"{site}/?town=hamlet-1")
            browser.follow_hints(1)
            time.sleep(5)

            browser.click(f".levels [aria-label={level}]")
            fresh = browser.heights()
            browser.follow_hints(4)
            played, address = browser.heights(), browser.evaluate("location.href")
            assert played != fresh
            time.sleep(2)

        with Browser(profile) as browser:
            browser.open(address)
            found = browser.heights()

    print(f"{level}: " + ("kept" if found == played else f"played {played}, but found {found}"))
    return found == played


def main():
    server = http.server.ThreadingHTTPServer(("127.0.0.1", 0), Site)
    threading.Thread(target=server.serve_forever, daemon=True).start()
    site = f"http://127.0.0.1:{server.server_port}"

    # The hamlet is in the save that reached the disk, and the city isn't.
    results = [survives(site, level) for level in ["Hamlet", "City"]]
    return 0 if all(results) else 1


if __name__ == "__main__":
    sys.exit(main())
