#!/usr/bin/env python3
"""A class orders from one book at once, through two copies of the server."""
import random
from concurrent.futures import ThreadPoolExecutor

from service import ADMIN, add_edition, ask, every_item, join, servers, timed

FORMATS = ["text", "audio", "braille"]


def pages_of(item):
    return range(item["first_page"], item["last_page"] + 1)


def order(number):
    chance = random.Random(number)
    first = chance.randint(1, 460)
    formats = chance.sample(FORMATS, chance.randint(1, 2))
    student = students[number % len(students)]
    return ask(student, edition, first, first + 40, formats, chance.randint(1, 60), number % 2)


with servers(2), ThreadPoolExecutor(40) as pool:
    students = [join(f"student {number}", "student") for number in range(40)]
    edition = add_edition("Optics", 500, list(range(1, 500, 25)))
    with timed("200 requests, 40 at a time"):
        requests = list(pool.map(order, range(200)))

    queued = [(job["format"], page) for job in every_item(ADMIN, "/queue") for page in pages_of(job)]
    assert len(queued) == len(set(queued)), "a page is queued twice"
    for request in requests:
        for page in pages_of(request):
            assert any((format, page) in queued for format in request["formats"]), (request, page)
