"""Records a large site with correlations, for the scripts in test/."""
import time

from built_server import call, publish


def record_site(admin, code, columns, coin_layer, same):
    """Edition 1 has the columns and a coin, and edition 2 adds the correlations."""
    call(admin, "sites/open", code=code, site={"name": "Trenches"})
    for column in columns:
        for number in column:
            above = [number - 1] if number > column[0] else []
            call(admin, "layers/add", code=code, number=number, layer={"title": "Dump"}, above=above)
    call(admin, "finds/add", code=code, find={"title": "Coin", "layer": coin_layer, "year": "100"})
    publish(admin, code)

    seconds = []
    for layer, other in same:
        began = time.monotonic()
        call(admin, "layers/correlate", code=code, layer=layer, other=other)
        seconds.append(time.monotonic() - began)
    publish(admin, code)

    # A busy machine can hold up any one save, so the slowest few aren't judged.
    seconds.sort()
    print(f"{code} saves: {seconds[len(seconds) // 2]:.3f} s, and at most {seconds[-1]:.3f} s")
    assert seconds[-10] < 1
