#!/usr/bin/env python3
"""Sends a term's worth of requests, and then rearranges them all for other formats."""
import random

from service import (
    ADMIN, FORMATS, add_edition, ask, call, every_item, join, page_numbers, servers, timed,
)


def a_term():
    chance = random.Random(2)
    editions = [add_edition(f"Book {n}", 600, list(range(1, 600, 30))) for n in range(300)]
    with timed("2,000 requests of 60 pages, from 100 students"):
        for number in range(100):
            student = join(f"student {number}", "student")
            for _ in range(20):
                edition, first = chance.choice(editions), chance.randint(1, 540)
                formats = chance.sample(FORMATS, chance.randint(1, 2))
                ask(student, edition, first, first + 59, formats, chance.randint(1, 90))

    with timed("the queue"):
        assert len(call(ADMIN, "GET", "/queue")["items"]) == 100
    with timed("the report on students"):
        assert len(call(ADMIN, "GET", "/reports/students")["students"]) == 100
    with timed("the report on readings"):
        assert len(call(ADMIN, "GET", "/reports/readings")["readings"]) == 2_000


def distinct_pages(items):
    return {(item["edition_id"], page) for item in items for page in page_numbers(item)}


def only_braille():
    with timed("a change of the office's formats"):
        call(ADMIN, "PUT", "/formats", {"formats": ["braille"]})

    requests = [each for each in every_item(ADMIN, "/requests") if "braille" in each["formats"]]
    assert distinct_pages(every_item(ADMIN, "/queue?format=braille")) == distinct_pages(requests)


with servers(1):
    a_term()
    only_braille()
