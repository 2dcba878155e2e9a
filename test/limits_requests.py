#!/usr/bin/env python3
"""Bo has the most requests open, and Ann the most pages. Coordinators see and rearrange them."""
import random

from limits import MAX_OPEN_BOOKS, MAX_OPEN_REQUESTS, MAX_PAGES, refuses_more
from service import ADMIN, FORMATS, add_edition, ask, call, join, servers, timed

with servers(1):
    popular, bo = add_edition("Popular", 1_000, [1]), join("bo", "student")
    chance = random.Random(1)
    with timed("1,000 requests for one student"):
        for number in range(MAX_OPEN_REQUESTS):
            first = chance.randint(1, 990)
            ask(bo, popular, first, first + 10, chance.sample(FORMATS, 2), 1 + number % 90)
    refuses_more(bo, popular)

    largest, ann = add_edition("One long chapter", MAX_PAGES, [1]), join("ann", "student")
    for number in range(MAX_OPEN_BOOKS):
        ask(ann, largest, 1, MAX_PAGES, [FORMATS[number % 3]], 60 - number)

    with timed("the report on students"):
        assert len(call(ADMIN, "GET", "/reports/students")["students"]) == 2
    with timed("the report on readings"):
        readings = call(ADMIN, "GET", "/reports/readings")["readings"]
        assert len(readings) == MAX_OPEN_REQUESTS + MAX_OPEN_BOOKS
    with timed("a change of the office's formats"):
        call(ADMIN, "PUT", "/formats", {"formats": ["braille"]})
