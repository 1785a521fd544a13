#!/usr/bin/env python3
"""Writes off a hoard of 300 coins beneath 3,000 layers, and times the comparison in Chromium."""
import os
import sys

sys.dont_write_bytecode = True
sys.path.append(os.path.join(os.path.dirname(__file__), "..", "support"))
from browser import new_browser
from built_server import call, new_server, publish

LAYERS, COINS = 3000, 300
CODE = "HOARD27"
SITE = {"code": CODE}


def mark(admin, coins, is_intrusive):
    for number, coin in enumerate(coins, 1):
        was, now = {**coin, "is_intrusive": not is_intrusive}, {**coin, "is_intrusive": is_intrusive}
        call(admin, "finds/update", **SITE, number=number, change={"was": was, "now": now})


def record_site(admin):
    """Edition 2 marks the hoard as intrusive. Edition 3 undoes that, but cuts it off."""
    call(admin, "sites/open", **SITE, site={"name": "Hoard Field"})
    for number in range(1, LAYERS + COINS + 1):
        above = [number - 1] if number > 1 else []
        call(admin, "layers/add", **SITE, number=number, layer={"title": "Dump"}, above=above)

    # Each coin has a layer to itself, so no two share a search.
    coins = [{"title": "Coin", "layer": LAYERS + n, "year": str(100 + n)} for n in range(1, COINS + 1)]
    for coin in coins:
        call(admin, "finds/add", **SITE, find=coin)
    publish(admin, **SITE)
    mark(admin, coins, True)
    publish(admin, **SITE)
    mark(admin, coins, False)
    call(admin, "layers/unrelate", **SITE, upper=LAYERS, lower=LAYERS + 1)
    publish(admin, **SITE)


def check_pages(browser):
    for edition, fallen in ((2, LAYERS + COINS), (3, LAYERS)):
        browser.expect_quick(CODE, f"{edition}?since=1&show=changes", ".moved-dates li", fallen)
        browser.expect_quick(CODE, f"{edition}?since=1&layer=1", ".lost-finds li", COINS)


with new_server() as server, new_browser() as browser:
    record_site(server.admin)
    check_pages(browser)
