#!/usr/bin/env python3
"""A student at the limit complains at length of the largest portion, which is then recalled."""
from limits import MAX_OPEN_BOOKS, MAX_PAGES, refuses_more
from service import ADMIN, add_edition, ask, call, finish_next, hire_team, join, servers, timed

LONGEST_NOTE = "\N{BOOKS}" * 10_000  # 12 bytes each in JSON

with servers(1):
    edition, ann = add_edition("One long chapter", MAX_PAGES, [1]), join("ann", "student")
    filled = [ask(ann, edition, 1, MAX_PAGES, ["text"], 50 + number) for number in range(4)]
    portion = finish_next(hire_team())
    for number in range(MAX_OPEN_BOOKS):
        ask(ann, edition, 1, MAX_PAGES, [["audio", "braille"][number % 2]], 70)

    path, note = f"/requests/{filled[0]['id']}", {"note": LONGEST_NOTE}
    complaints = f"{path}/portions/{portion['id']}/complaints"
    with timed("a page of complaints, with the longest notes and answers"):
        for _ in range(100):
            complaint = call(ann, "POST", complaints, note)
            call(ADMIN, "POST", f"/complaints/{complaint['id']}/dismiss", note)
        listed = call(ann, "GET", "/complaints")["items"]
        assert [(each["note"], each["answer"]) for each in listed] == [(LONGEST_NOTE,) * 2] * 100

    call(ann, "POST", complaints, note)
    with timed("a recall of 10,000 pages, which takes their student past the limit"):
        call(ADMIN, "POST", f"/portions/{portion['id']}/recall", note)

    assert len(call(ann, "GET", "/requests?status=open")["items"]) == MAX_OPEN_BOOKS + len(filled)
    assert call(ann, "GET", path)["recalled_portions"][0]["note"] == LONGEST_NOTE
    assert call(ann, "GET", "/complaints?status=upheld")["items"][0]["answer"] == LONGEST_NOTE
    refuses_more(ann, edition)
