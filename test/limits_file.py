#!/usr/bin/env python3
"""A student asks for the most pages, and gets the largest edition in the largest file."""
import os

from limits import MAX_FILE, MAX_OPEN_BOOKS, MAX_PAGES, refuses_more
from service import FORMATS, add_edition, ask, call, finish_next, hire_team, join, servers, timed

with servers(1):
    add_edition("A chapter a page", MAX_PAGES, list(range(1, MAX_PAGES + 1)))
    edition, ann = add_edition("One long chapter", MAX_PAGES, [1]), join("ann", "student")

    # The last request has the earliest class, so it's the one that's made.
    with timed("100,000 pages for one student"):
        for number in range(MAX_OPEN_BOOKS):
            request = ask(ann, edition, 1, MAX_PAGES, [FORMATS[number % 3]], 60 - number)
    refuses_more(ann, edition)

    team, content, path = hire_team(), os.urandom(MAX_FILE), f"/requests/{request['id']}"
    with timed("10,000 pages in a file of 32 MiB, from the queue to the student"):
        portion = finish_next(team, content)
        assert call(ann, "GET", path)["status"] == "filled"
        assert call(ann, "GET", f"{path}/portions/{portion['id']}/file") == content
