#!/usr/bin/env python3
"""A student with room for one more open request tries to reopen eight at once."""
from concurrent.futures import ThreadPoolExecutor

from limits import MAX_OPEN_REQUESTS, change_formats
from service import add_edition, ask, finish_next, hire_team, join, servers, timed

with servers(1):
    edition, ann = add_edition("Leaflet", 1, [1]), join("ann", "student")
    filled = [ask(ann, edition, 1, 1, ["text"], 1) for _ in range(8)]
    finish_next(hire_team())
    for _ in range(MAX_OPEN_REQUESTS - 1):
        ask(ann, edition, 1, 1, ["audio"], 9)

    with timed("eight changes at once, with room to reopen one"), ThreadPoolExecutor(8) as pool:
        outcomes = pool.map(lambda request: change_formats(ann, request, ["braille"]), filled)
        assert sorted(outcomes) == ["open"] + ["over_quota"] * 7
