"""What the scripts share: starting the built server, and calling it."""
import contextlib
import json
import os
import secrets
import subprocess
import tempfile
import time
import urllib.error
import urllib.request
from datetime import datetime, timedelta, timezone

FORMATS = ["text", "audio", "braille"]
ADMIN = secrets.token_hex(16)
PORT = int(os.environ["PORT"])
STARTED = datetime.now(timezone.utc)


def send(token, method, path, body=None, copy=0):
    """Returns the reply's status, and its JSON or its bytes."""
    is_file = isinstance(body, bytes)
    request = urllib.request.Request(
        f"http://127.0.0.1:{PORT + copy}{path}",
        data=body if is_file or body is None else json.dumps(body).encode(),
        method=method,
        headers={
            "Authorization": f"Bearer {token}",
            "Content-Type": "application/octet-stream" if is_file else "application/json",
        },
    )
    try:
        reply = urllib.request.urlopen(request, timeout=120)
    except urllib.error.HTTPError as refusal:
        reply = refusal
    with reply:
        content = reply.read()
        is_json = "json" in reply.headers.get("Content-Type", "")
        return reply.status, json.loads(content) if is_json else content


def call(token, method, path, body=None, copy=0):
    status, content = send(token, method, path, body, copy)
    assert status < 300, (method, path, status, content)
    return content


def every_item(token, path):
    page = call(token, "GET", path)
    yield from page["items"]
    while page.get("next"):
        page = call(token, "GET", f"{path}{'&' if '?' in path else '?'}after={page['next']}")
        yield from page["items"]


def join(name, role):
    account = call(ADMIN, "POST", "/accounts", {"name": name, "role": role})
    return call(ADMIN, "POST", f"/accounts/{account['id']}/token")["token"]


def add_edition(title, page_count, chapter_starts):
    edition = {"title": title, "author": "Anon", "label": "1st", "page_count": page_count}
    return call(ADMIN, "POST", "/editions", {**edition, "chapter_starts": chapter_starts})["id"]


def in_days(days):
    return (STARTED + timedelta(days=days)).strftime("%Y-%m-%dT%H:%M:%SZ")


def ask(student, edition, first, last, formats, days, copy=0):
    pages = {"edition_id": edition, "first_page": first, "last_page": last}
    body = {**pages, "formats": formats, "class_at": in_days(days)}
    return call(student, "POST", "/requests", body, copy)


def page_numbers(item):
    return range(item["first_page"], item["last_page"] + 1)


def take(worker, path, copy):
    """Returns the job or the portion that's handed out, or None if none is waiting."""
    status, taken = send(worker, "POST", path, {"formats": FORMATS}, copy)
    assert status < 300 or taken.get("code") == "nothing_waiting", (status, taken)
    return taken if status < 300 else None


def hire_team():
    return join("con", "converter"), join("pat", "proofreader")


def finish_next(team, content=b"pages", copy=0):
    """Delivers the next job whole, and passes the next portion.

    Returns that portion, or None if no job is waiting.
    """
    converter, proofreader = team
    job = take(converter, "/jobs", copy)
    if job is None:
        return None
    pages = f"first_page={job['first_page']}&last_page={job['last_page']}"
    call(converter, "POST", f"/jobs/{job['id']}/portions?{pages}&file_name=a", content, copy)
    portion = take(proofreader, "/portions/take", copy)
    return call(proofreader, "POST", f"/portions/{portion['id']}/pass", copy=copy)


@contextlib.contextmanager
def timed(what):
    began = time.monotonic()
    yield
    print(f"{time.monotonic() - began:6.2f} s  {what}", flush=True)


def is_up(copy):
    try:
        return send(ADMIN, "GET", "/healthz", copy=copy)[0] == 200
    except OSError:
        return False


@contextlib.contextmanager
def servers(count):
    """Runs this many copies of the server on one database, on PORT and the ports after it."""
    log = tempfile.TemporaryFile("a+")
    running = [
        subprocess.Popen(
            [os.environ["PROGRAM"]],
            env={**os.environ, "ADMIN_TOKEN": ADMIN, "PORT": str(PORT + copy)},
            stderr=log,
        )
        for copy in range(count)
    ]
    try:
        deadline = time.monotonic() + 60
        while not all(is_up(copy) for copy in range(count)):
            assert time.monotonic() < deadline, "the server didn't start"
            time.sleep(0.1)
        yield
    finally:
        for server in running:
            server.terminate()
            server.wait()
        log.seek(0)
        print("".join([line for line in log if " audit: " not in line][-20:]), end="")
