#!/usr/bin/env python3
"""Corrects the numbers of layers that touch hundreds or thousands of others, and times that."""
import os
import sys
import time

sys.dont_write_bytecode = True
sys.path.append(os.path.join(os.path.dirname(__file__), "..", "support"))
from built_server import call, new_server

SITE = {"code": "HUB27"}
COLUMN, PARTS = range(1, 2501), range(2501, 3001)
TOPSOIL, FLOOR, NATURAL = 4001, 4002, 4003
LAYER = {"title": "Dump"}

# This allows for a slow machine that's running the other scripts too.
MOST_SECONDS = 5


def record_site(admin):
    """A column lies on a floor in 501 parts, and each layer touches the topsoil and the natural."""

    def add(number, **touching):
        call(admin, "layers/add", **SITE, number=number, layer=LAYER, **touching)

    call(admin, "sites/open", **SITE, site={"name": "Hub Street"})
    add(TOPSOIL)
    add(NATURAL)
    for number in COLUMN:
        add(number, above=[TOPSOIL] + ([number - 1] if number > 1 else []), below=[NATURAL])
    add(FLOOR, above=[COLUMN[-1]])
    for number in PARTS:
        add(number, above=[TOPSOIL], below=[NATURAL])
        call(admin, "layers/correlate", **SITE, layer=FLOOR, other=number)
    call(admin, "finds/add", **SITE, find={**LAYER, "layer": FLOOR, "year": "100"})


def correct(admin, mistyped, number):
    known = {"opened": len(call(admin, "records/workbench", **SITE)["departures"])}
    began = time.monotonic()
    seen = {"number": mistyped, "layer": LAYER}
    call(admin, "layers/correct_number", **SITE, seen=seen, number=number, known=known)
    seconds = time.monotonic() - began
    print(f"{mistyped} to {number}: {seconds:.2f} s")
    assert seconds < MOST_SECONDS


def check_corrections(admin):
    before = call(admin, "records/workbench", **SITE)["record"]
    for number in (COLUMN[1000], TOPSOIL, FLOOR, NATURAL):
        correct(admin, number, 999_999)
        correct(admin, 999_999, number)
    assert call(admin, "records/workbench", **SITE)["record"] == before


with new_server() as server:
    record_site(server.admin)
    check_corrections(server.admin)
