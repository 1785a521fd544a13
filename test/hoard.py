#!/usr/bin/env python3
"""Writes off a hoard of 300 coins beneath 3,000 layers, and times the comparison in Chromium."""
import json
import os
import subprocess
import sys
import tempfile
import time
import urllib.request

sys.dont_write_bytecode = True
sys.path.append(os.path.join(os.path.dirname(__file__), "..", "support"))
from built_server import URL, call, publish, start

LAYERS, COINS = 3000, 300
SITE = {"code": "HOARD27"}

# A page takes about 3 s. This allows for a slow machine that's running the other scripts too.
MOST_SECONDS = 20


def mark(admin, coins, is_intrusive):
    for number, coin in enumerate(coins, 1):
        was, now = {**coin, "is_intrusive": not is_intrusive}, {**coin, "is_intrusive": is_intrusive}
        call(admin, "finds/update", **SITE, number=number, change={"was": was, "now": now})


def record_site(admin):
    """Edition 2 marks the hoard as intrusive. Edition 3 undoes that, but cuts it off."""
    call(admin, "account/sign_in", email="admin@example.com", password="a-password")
    call(admin, "sites/open", **SITE, site={"name": "Hoard Field"})
    for number in range(1, LAYERS + COINS + 1):
        above = [number - 1] if number > 1 else []
        call(admin, "layers/add", **SITE, number=number, layer={"title": "Dump"}, above=above)

    # Each coin has a layer to itself, so no two share a search.
    coins = [{"title": "Coin", "layer": LAYERS + n, "year": str(100 + n)} for n in range(1, COINS + 1)]
    for coin in coins:
        call(admin, "finds/add", **SITE, find=coin)
    publish(admin, **SITE)
    mark(admin, coins, True)
    publish(admin, **SITE)
    mark(admin, coins, False)
    call(admin, "layers/unrelate", **SITE, upper=LAYERS, lower=LAYERS + 1)
    publish(admin, **SITE)


class Browser:
    """Chromium, which takes commands on descriptor 3 and answers on 4."""

    def __init__(self, profile):
        flags = "--headless --no-sandbox --remote-debugging-pipe"
        command = f'exec chromium {flags} --user-data-dir="$0" about:blank 3<&0 4>&1 >/dev/null 2>&1'
        self.process = subprocess.Popen(
            ["sh", "-c", command, profile], stdin=subprocess.PIPE, stdout=subprocess.PIPE
        )
        self.session = {}
        tab = self.send("Target.createTarget", url="about:blank")
        self.session = self.send("Target.attachToTarget", **tab, flatten=True)

    def send(self, method, **params):
        command = {"id": 1, "method": method, "params": params, **self.session}
        self.process.stdin.write(json.dumps(command).encode() + b"\0")
        self.process.stdin.flush()
        while True:
            message = b""
            while (byte := self.process.stdout.read(1)) not in (b"\0", b""):
                message += byte
            if "id" in (reply := json.loads(message)):
                return reply.get("result", {})

    def expect_quick(self, path, selector, count):
        began = time.monotonic()
        self.send("Page.navigate", url=f"{URL}/sites/{SITE['code']}/editions/{path}")
        counting = f"document.querySelectorAll('{selector}').length"
        while self.send("Runtime.evaluate", expression=counting).get("result", {}).get("value") != count:
            assert time.monotonic() - began < MOST_SECONDS, f"{path} has no {count} of {selector}"
            time.sleep(0.05)
        seconds = time.monotonic() - began
        print(f"{path}: {seconds:.1f} s")
        assert seconds < MOST_SECONDS, f"{path} took {seconds:.1f} s"


def check_pages(profile):
    browser = Browser(profile)
    try:
        for edition, fallen in ((2, LAYERS + COINS), (3, LAYERS)):
            browser.expect_quick(f"{edition}?since=1&show=changes", ".moved-dates li", fallen)
            browser.expect_quick(f"{edition}?since=1&layer=1", ".lost-finds li", COINS)
    finally:
        browser.process.terminate()
        browser.process.wait()


def main():
    # Chromium's helpers can outlive it and write to its profile, which may then be left behind.
    with tempfile.TemporaryDirectory(ignore_cleanup_errors=True) as folder:
        server = start(f"{folder}/data")
        try:
            record_site(urllib.request.build_opener(urllib.request.HTTPCookieProcessor()))
            check_pages(f"{folder}/profile")
        finally:
            server.kill()
            server.wait()


main()
