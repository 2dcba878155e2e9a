#!/usr/bin/env python3
"""Searches two pages of the longest titles, with their accents typed another way."""
import urllib.parse

from service import ADMIN, add_edition, every_item, servers, timed

with servers(1):
    # With its number, each title has the 300 characters that a name may have.
    title = "E\N{COMBINING ACUTE ACCENT}" * 148
    ids = [add_edition(f"{title}{number:04}", 1, [1]) for number in range(200)]
    typed = urllib.parse.quote("\N{LATIN SMALL LETTER E WITH ACUTE}" * 148)
    with timed("searches of the longest titles"):
        for part, found in [(typed, ids), (f"{typed}0199", ids[-1:])]:
            assert [each["id"] for each in every_item(ADMIN, f"/editions?title={part}")] == found
