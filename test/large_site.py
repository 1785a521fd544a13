#!/usr/bin/env python3
"""Records a large urban excavation on the built server, with four excavators saving at once.

It then publishes two editions, restarts the server, and checks what a visitor is told against
dates that are worked out here.
"""
import json
import os
import random
import sys
import urllib.error
import urllib.request
from concurrent.futures import ThreadPoolExecutor

sys.dont_write_bytecode = True
sys.path.append(os.path.join(os.path.dirname(__file__), "..", "support"))
from built_server import call, new_server, publish

LAYERS, FINDS, COLUMNS = 1000, 400, 10
SITE = {"code": "BIG27"}


def years(above, finds):
    """A layer only lies under lower numbers, so one pass from the bottom carries each date up."""
    dates = dict.fromkeys(above, 0)
    for layer, year in finds:
        dates[layer] = max(dates[layer], year)
    for layer in sorted(above, reverse=True):
        for upper in above[layer]:
            dates[upper] = max(dates[upper], dates[layer])
    return dates


def record_site(admin, above, finds):
    def add_find(find):
        details = {"title": "Coin", "layer": find[0], "year": str(find[1])}
        call(admin, "finds/add", **SITE, find=details)

    call(admin, "sites/open", **SITE, site={"name": "Big Street"})
    for number, uppers in above.items():
        call(admin, "layers/add", **SITE, number=number, layer={"title": "Dump"}, above=uppers)
    with ThreadPoolExecutor(4) as excavators:
        for half in (finds[: FINDS // 2], finds[FINDS // 2 :]):
            list(excavators.map(add_find, half))
            publish(admin, **SITE)


def check_longest_loop(admin):
    try:
        call(admin, "layers/relate", **SITE, upper=LAYERS, lower=COLUMNS)
    except urllib.error.HTTPError as refusal:
        assert "above itself" in json.load(refusal)["message"]
    else:
        raise SystemExit("a loop was saved")


def main():
    rng = random.Random(1)
    above = {
        number: [n for n in (number - COLUMNS, number - COLUMNS - rng.choice([1, LAYERS])) if n > 0]
        for number in range(1, LAYERS + 1)
    }
    layers = [rng.randint(1, LAYERS) for _ in range(FINDS)]
    finds = [(layer, LAYERS - layer + rng.randint(1, 100)) for layer in layers]

    with new_server() as server:
        record_site(server.admin, above, finds)
        check_longest_loop(server.admin)
        server.kill()
        server.start()
        latest = call(urllib.request.build_opener(), "editions/list", **SITE)[0]

    first, second = years(above, finds[: FINDS // 2]), years(above, finds)
    changed = sum(first[layer] != second[layer] for layer in above)
    told = (latest["layer_count"], latest["find_count"], latest["changed_dates"])
    assert told == (LAYERS, FINDS, changed), (told, changed)


main()
