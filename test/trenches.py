#!/usr/bin/env python3
"""Joins two columns of 1,500 layers by 500 correlations, and times the saves and the pages."""
import os
import sys
import urllib.error

sys.dont_write_bytecode = True
sys.path.append(os.path.join(os.path.dirname(__file__), "..", "support"))
from browser import new_browser
from built_server import call, new_server
from correlated_site import record_site


def two_columns(admin, browser):
    columns = [range(1, 1501), range(2001, 3501)]
    record_site(admin, "TWO27", columns, 3500, [(n, n + 2000) for n in range(1, 1499, 3)])
    try:
        call(admin, "layers/correlate", code="TWO27", layer=1, other=3500)
    except urllib.error.HTTPError as refusal:
        assert b"above itself" in refusal.read()
    else:
        raise SystemExit("a loop was saved")

    assert call(admin, "editions/list", code="TWO27")[0]["changed_dates"] == 1498
    browser.expect_quick("TWO27", "2?show=changes", ".moved-dates li", 1498)
    moved = "[...document.querySelectorAll('.moved-dates li')].map(li => li.textContent)"
    assert browser.value_of(moved) == [f"{n} DumpNo dateAD 100" for n in range(1, 1499)]
    browser.expect_quick("TWO27", "2?layer=1", ".equals", 500)


with new_server() as server, new_browser() as browser:
    two_columns(server.admin, browser)
