#!/usr/bin/env python3
"""Dates 3,000 layers through 500 correlations in a row, and times the saves and the pages."""
import os
import sys

sys.dont_write_bytecode = True
sys.path.append(os.path.join(os.path.dirname(__file__), "..", "support"))
from browser import new_browser
from built_server import new_server
from correlated_site import record_site


def floor_in_parts(admin, browser):
    """Every correlation is a reason for each of the 2,500 layers in the column."""
    columns = [range(1, 2501)] + [[n] for n in range(2501, 3001)]
    record_site(admin, "ONE27", columns, 3000, [(n, n + 1) for n in range(2500, 3000)])
    browser.expect_quick("ONE27", "2?show=changes", ".moved-dates li", 2999)
    browser.expect_quick("ONE27", "2?layer=1", ".equals", 500)
    browser.expect_quick("ONE27", "2?show=layers", "tbody tr", 25)


with new_server() as server, new_browser() as browser:
    floor_in_parts(server.admin, browser)
