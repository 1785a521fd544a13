"""Times an edition's pages in Chromium, for the scripts in test/."""
import json
import subprocess
import tempfile
import time
from contextlib import contextmanager

from built_server import URL

# A page takes about 3 s. This allows for a slow machine that's running the other scripts too.
MOST_SECONDS = 20


class Browser:
    """Chromium, which takes commands on descriptor 3 and answers on 4."""

    def __init__(self, profile):
        flags = "--headless --no-sandbox --remote-debugging-pipe"
        command = f'exec chromium {flags} --user-data-dir="$0" about:blank 3<&0 4>&1 >/dev/null 2>&1'
        self.process = subprocess.Popen(
            ["sh", "-c", command, profile], stdin=subprocess.PIPE, stdout=subprocess.PIPE
        )
        self.session = {}
        tab = self.send("Target.createTarget", url="about:blank")
        self.session = self.send("Target.attachToTarget", **tab, flatten=True)

    def send(self, method, **params):
        command = {"id": 1, "method": method, "params": params, **self.session}
        self.process.stdin.write(json.dumps(command).encode() + b"\0")
        self.process.stdin.flush()
        while True:
            message = b""
            while (byte := self.process.stdout.read(1)) not in (b"\0", b""):
                message += byte
            if "id" in (reply := json.loads(message)):
                return reply.get("result", {})

    def value_of(self, expression):
        reply = self.send("Runtime.evaluate", expression=expression, returnByValue=True)
        return reply.get("result", {}).get("value")

    def expect_quick(self, code, path, selector, count):
        began = time.monotonic()
        self.send("Page.navigate", url=f"{URL}/sites/{code}/editions/{path}")
        counting = f"document.querySelectorAll('{selector}').length"
        while self.value_of(counting) != count:
            assert time.monotonic() - began < MOST_SECONDS, f"{path} has no {count} of {selector}"
            time.sleep(0.05)
        seconds = time.monotonic() - began
        print(f"{code} {path}: {seconds:.1f} s")
        assert seconds < MOST_SECONDS, f"{path} took {seconds:.1f} s"

    def close(self):
        self.process.terminate()
        self.process.wait()


@contextmanager
def new_browser():
    """A visitor's browser, which is closed afterward."""
    # Chromium's helpers can outlive it and write to its profile, which may then be left behind.
    with tempfile.TemporaryDirectory(ignore_cleanup_errors=True) as profile:
        browser = Browser(profile)
        try:
            yield browser
        finally:
            browser.close()
