"""What the limits_*.py scripts share.

Each of those sends the largest inputs of one kind, and starts on an empty database of its own.
"""
from service import FORMATS, in_days, send

MAX_PAGES = 10_000  # in an edition
MAX_FILE = 32 << 20
MAX_OPEN_REQUESTS = 1_000
MAX_OPEN_PAGES = 100_000

# How many requests for all of the largest edition a student can have open.
MAX_OPEN_BOOKS = MAX_OPEN_PAGES // MAX_PAGES


def refuses_more(student, edition):
    body = {"edition_id": edition, "first_page": 1, "last_page": 1, "formats": FORMATS}
    status, refusal = send(student, "POST", "/requests", {**body, "class_at": in_days(1)})
    assert (status, refusal["code"]) == (409, "over_quota"), refusal


def change_formats(student, request, formats):
    """Returns the request's status, or the code of the refusal."""
    status, reply = send(student, "PATCH", f"/requests/{request['id']}", {"formats": formats})
    assert status in (200, 409), (status, reply)
    return reply["status"] if status == 200 else reply["code"]
