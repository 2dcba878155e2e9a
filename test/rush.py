#!/usr/bin/env python3
"""A class orders from one book at once, and the staff fill the orders while some are canceled.

The calls go through two copies of the server.
"""
import random
from concurrent.futures import ThreadPoolExecutor

from service import (
    ADMIN, FORMATS, add_edition, ask, call, every_item, finish_next, hire_team, join, page_numbers,
    servers, timed,
)


def check_each_page_once(work, requests):
    made = [(item["format"], page) for item in work for page in page_numbers(item)]
    assert len(made) == len(set(made)), "a page is there twice"
    for request in requests:
        for page in page_numbers(request):
            assert any((format, page) in made for format in request["formats"]), (request, page)


def order(number):
    chance = random.Random(number)
    first = chance.randint(1, 460)
    formats = chance.sample(FORMATS, chance.randint(1, 2))
    student = students[number % len(students)]
    return ask(student, edition, first, first + 40, formats, chance.randint(1, 60), number % 2)


def work(number):
    team = hire_team()
    while finish_next(team, copy=number % 2):
        pass


with servers(2), ThreadPoolExecutor(40) as pool:
    students = [join(f"student {number}", "student") for number in range(40)]
    edition = add_edition("Optics", 500, list(range(1, 500, 25)))
    with timed("200 requests, 40 at a time"):
        requests = list(pool.map(order, range(200)))
    check_each_page_once(every_item(ADMIN, "/queue"), requests)

    canceled, kept = requests[::2], requests[1::2]
    with timed("six teams at work, while half of the requests are canceled"):
        teams = [pool.submit(work, number) for number in range(6)]
        for request in canceled:
            call(ADMIN, "POST", f"/requests/{request['id']}/cancel")
        for team in teams:
            team.result()

    filled = {request["id"] for request in every_item(ADMIN, "/requests?status=filled")}
    assert filled == {request["id"] for request in kept}
    check_each_page_once(every_item(ADMIN, "/portions?status=passed"), kept)
