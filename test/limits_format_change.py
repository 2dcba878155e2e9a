#!/usr/bin/env python3
"""A student changes the formats of a filled request for all of the largest edition."""
from limits import MAX_OPEN_BOOKS, MAX_PAGES, change_formats, refuses_more
from service import (
    ADMIN, add_edition, ask, every_item, finish_next, hire_team, join, servers, timed,
)

with servers(1):
    edition, ann = add_edition("One long chapter", MAX_PAGES, [1]), join("ann", "student")
    filled = ask(ann, edition, 1, MAX_PAGES, ["text"], 50)
    finish_next(hire_team())

    # These leave her room for one more, and leave nothing queued in braille.
    others = [ask(ann, edition, 1, MAX_PAGES, ["braille"], 70) for _ in range(MAX_OPEN_BOOKS - 1)]
    for request in others:
        assert change_formats(ann, request, ["audio"]) == "open"

    with timed("a change that queues 10,000 pages, and takes their student to the limit"):
        assert change_formats(ann, filled, ["braille"]) == "open"
    [job] = every_item(ADMIN, "/queue?format=braille")
    assert (job["first_page"], job["last_page"]) == (1, MAX_PAGES)
    with timed("a change that fills that request again"):
        assert change_formats(ann, filled, ["text"]) == "filled"

    ask(ann, edition, 1, MAX_PAGES, ["audio"], 70)
    refuses_more(ann, edition)
    with timed("the first change again, now that it would take them past the limit"):
        assert change_formats(ann, filled, ["braille"]) == "over_quota"

    # Her open requests can still be changed.
    for request in others:
        assert change_formats(ann, request, ["braille"]) == "open"
