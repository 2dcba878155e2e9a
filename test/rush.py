#!/usr/bin/env python3
"""A class orders from one book at once, and the staff fill the orders while some are canceled.

The calls go through two copies of the server.
"""
import random
from concurrent.futures import ThreadPoolExecutor

from service import ADMIN, add_edition, ask, call, every_item, join, send, servers, timed

FORMATS = ["text", "audio", "braille"]


def pages_of(item):
    return range(item["first_page"], item["last_page"] + 1)


def check_each_page_once(work, requests):
    made = [(item["format"], page) for item in work for page in pages_of(item)]
    assert len(made) == len(set(made)), "a page is there twice"
    for request in requests:
        for page in pages_of(request):
            assert any((format, page) in made for format in request["formats"]), (request, page)


def order(number):
    chance = random.Random(number)
    first = chance.randint(1, 460)
    formats = chance.sample(FORMATS, chance.randint(1, 2))
    student = students[number % len(students)]
    return ask(student, edition, first, first + 40, formats, chance.randint(1, 60), number % 2)


def take(worker, path, copy):
    status, taken = send(worker, "POST", path, {"formats": FORMATS}, copy)
    assert status < 300 or taken.get("code") == "nothing_waiting", (status, taken)
    return taken if status < 300 else None


def work(number):
    converter, proofreader = join("con", "converter"), join("pat", "proofreader")
    copy = number % 2
    while job := take(converter, "/jobs", copy):
        pages = f"first_page={job['first_page']}&last_page={job['last_page']}"
        call(converter, "POST", f"/jobs/{job['id']}/portions?{pages}&file_name=a", b"pages", copy)
        portion = take(proofreader, "/portions/take", copy)
        call(proofreader, "POST", f"/portions/{portion['id']}/pass", copy=copy)


with servers(2), ThreadPoolExecutor(40) as pool:
    students = [join(f"student {number}", "student") for number in range(40)]
    edition = add_edition("Optics", 500, list(range(1, 500, 25)))
    with timed("200 requests, 40 at a time"):
        requests = list(pool.map(order, range(200)))
    check_each_page_once(every_item(ADMIN, "/queue"), requests)

    canceled, kept = requests[::2], requests[1::2]
    with timed("six teams at work, while half of the requests are canceled"):
        teams = [pool.submit(work, number) for number in range(6)]
        for request in canceled:
            call(ADMIN, "POST", f"/requests/{request['id']}/cancel")
        for team in teams:
            team.result()

    filled = {request["id"] for request in every_item(ADMIN, "/requests?status=filled")}
    assert filled == {request["id"] for request in kept}
    check_each_page_once(every_item(ADMIN, "/portions?status=passed"), kept)
