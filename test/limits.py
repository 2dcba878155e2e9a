#!/usr/bin/env python3
"""Sends the largest inputs that the limits allow."""
import os
import random
import urllib.parse
from concurrent.futures import ThreadPoolExecutor

from service import ADMIN, add_edition, ask, call, every_item, in_days, join, send, servers, timed

FORMATS = ["text", "audio", "braille"]
MAX_PAGES = 10_000
MAX_FILE = 32 << 20
LONGEST_NOTE = "\N{BOOKS}" * 10_000  # 12 bytes each in JSON


def refuses_more(student, edition):
    body = {"edition_id": edition, "first_page": 1, "last_page": 1, "formats": FORMATS}
    status, refusal = send(student, "POST", "/requests", {**body, "class_at": in_days(1)})
    assert (status, refusal["code"]) == (409, "over_quota"), refusal


def largest_edition_and_file():
    add_edition("A chapter a page", MAX_PAGES, list(range(1, MAX_PAGES + 1)))
    edition = add_edition("One long chapter", MAX_PAGES, [1])
    student = join("ann", "student")
    converter, proofreader = join("con", "converter"), join("pat", "proofreader")
    with timed("100,000 pages for one student"):
        for number in range(10):
            request = ask(student, edition, 1, MAX_PAGES, [FORMATS[number % 3]], 60 - number)
    refuses_more(student, edition)

    content = os.urandom(MAX_FILE)
    with timed("10,000 pages in a file of 32 MiB, from the queue to the student"):
        job = call(converter, "POST", "/jobs", {"formats": FORMATS})
        path = f"/jobs/{job['id']}/portions?first_page=1&last_page={MAX_PAGES}&file_name=all.txt"
        portion = call(converter, "POST", path, content)
        call(proofreader, "POST", "/portions/take", {"formats": FORMATS})
        call(proofreader, "POST", f"/portions/{portion['id']}/pass")
        path = f"/requests/{request['id']}"
        assert call(student, "GET", path)["status"] == "filled"
        assert call(student, "GET", f"{path}/portions/{portion['id']}/file") == content
    return student, request, portion


def most_requests():
    edition, student = add_edition("Popular", 1_000, [1]), join("bo", "student")
    chance = random.Random(1)
    with timed("1,000 requests for one student"):
        for number in range(1_000):
            first = chance.randint(1, 990)
            ask(student, edition, first, first + 10, chance.sample(FORMATS, 2), 1 + number % 90)
    refuses_more(student, edition)


def all_at_once():
    with timed("the report on students"):
        assert len(call(ADMIN, "GET", "/reports/students")["students"]) == 2
    with timed("the report on readings"):
        assert len(call(ADMIN, "GET", "/reports/readings")["readings"]) == 1_006
    with timed("a change of formats"):
        call(ADMIN, "PUT", "/formats", {"formats": ["braille"]})


def change(student, request, formats):
    """Returns the request's status, or the code of the refusal."""
    status, reply = send(student, "PATCH", f"/requests/{request['id']}", {"formats": formats})
    assert status in (200, 409), (status, reply)
    return reply["status"] if status == 200 else reply["code"]


def largest_change(student, request):
    # The portion filled four requests, which made room for four more.
    for _ in range(3):
        ask(student, request["edition_id"], 1, MAX_PAGES, ["audio"], 70)

    others = call(student, "GET", "/requests?status=open")["items"]
    for each in others:
        assert change(student, each, ["audio"]) == "open"
    with timed("a change that queues 10,000 pages, and takes their student to the limit"):
        assert change(student, request, ["braille"]) == "open"
    queue = every_item(ADMIN, "/queue?format=braille")
    [job] = [each for each in queue if each["edition_id"] == request["edition_id"]]
    assert (job["first_page"], job["last_page"]) == (1, MAX_PAGES)
    with timed("a change that fills that request again"):
        assert change(student, request, ["text"]) == "filled"

    ask(student, request["edition_id"], 1, MAX_PAGES, ["audio"], 70)
    refuses_more(student, request["edition_id"])
    with timed("the same change, once it would take them past the limit"):
        assert change(student, request, ["braille"]) == "over_quota"
    for each in others:
        assert change(student, each, each["formats"]) == "open"


def largest_recall(student, request, portion):
    path, note = f"/requests/{request['id']}", {"note": LONGEST_NOTE}
    complaints = f"{path}/portions/{portion['id']}/complaints"
    with timed("a page of complaints, with the longest notes and answers"):
        for _ in range(100):
            complaint = call(student, "POST", complaints, note)
            call(ADMIN, "POST", f"/complaints/{complaint['id']}/dismiss", note)
        listed = call(student, "GET", "/complaints")["items"]
        assert [(each["note"], each["answer"]) for each in listed] == [(LONGEST_NOTE,) * 2] * 100

    call(student, "POST", complaints, note)
    with timed("a recall of 10,000 pages, which takes their student past the limit"):
        call(ADMIN, "POST", f"/portions/{portion['id']}/recall", note)

    assert len(call(student, "GET", "/requests?status=open")["items"]) == 14
    assert call(student, "GET", path)["recalled_portions"][0]["note"] == LONGEST_NOTE
    assert call(student, "GET", "/complaints?status=upheld")["items"][0]["answer"] == LONGEST_NOTE
    refuses_more(student, request["edition_id"])


def most_reopened():
    edition, student = add_edition("Leaflet", 1, [1]), join("cy", "student")
    converter, proofreader = join("con", "converter"), join("pat", "proofreader")
    filled = [ask(student, edition, 1, 1, ["text"], 0.5) for _ in range(8)]
    job = call(converter, "POST", "/jobs", {"formats": ["text"]})
    path = f"/jobs/{job['id']}/portions?first_page=1&last_page=1&file_name=leaflet.txt"
    portion = call(converter, "POST", path, b"a page")
    call(proofreader, "POST", "/portions/take", {"formats": ["text"]})
    call(proofreader, "POST", f"/portions/{portion['id']}/pass")

    for _ in range(999):
        ask(student, edition, 1, 1, ["audio"], 9)
    with timed("eight changes at once, with room to reopen one"), ThreadPoolExecutor(8) as pool:
        outcomes = sorted(pool.map(lambda request: change(student, request, ["braille"]), filled))
    assert outcomes == ["open"] + ["over_quota"] * 7


def longest_titles():
    title = "E\N{COMBINING ACUTE ACCENT}" * 148
    ids = [add_edition(f"{title}{number:04}", 1, [1]) for number in range(200)]
    typed = urllib.parse.quote("\N{LATIN SMALL LETTER E WITH ACUTE}" * 148)
    with timed("searches of the longest titles"):
        for part, found in [(typed, ids), (f"{typed}0199", ids[-1:])]:
            assert [each["id"] for each in every_item(ADMIN, f"/editions?title={part}")] == found


with servers(1):
    student, request, portion = largest_edition_and_file()
    most_requests()
    all_at_once()
    largest_change(student, request)
    largest_recall(student, request, portion)
    most_reopened()
    longest_titles()
