# Accessible Readings on Time

An HTTP service on Postgres that fills blind students' reading orders chapter by chapter. Students ask for pages in the formats that they accept, converters deliver them, and proofreaders pass them. Overlapping requests share work, the earliest class goes first, and coordinators see what will be late. A student can change a request's formats. They can also complain of a bad file, and a coordinator can recall it. SPEC.md has the brief, and NOTES.md the decisions that it left open.

## Running it
Postgres 14 or later has to be installed.

    export ADMIN_TOKEN=$(openssl rand -hex 16)
    stet run        # serves http://127.0.0.1:8080, on a development database

`stet release` builds a server for the database that `DATABASE_URL` names. It reads `HOST`, `PORT` and `HOSTS` (the names that it answers to), and several copies can share a database. `ADMIN_TOKEN` signs in the first coordinator.

On an empty database, and with the same `ADMIN_TOKEN`, this takes a chapter from request to student:

    api() { token=$1 path=$2; shift 2; curl -s "127.0.0.1:8080$path" -H "Authorization: Bearer $token" "$@"; echo; }
    hire() {
      id=$(api $ADMIN_TOKEN /accounts --json "{\"name\": \"$1\", \"role\": \"$2\"}" | tr -dc 0-9)
      api $ADMIN_TOKEN /accounts/$id/token -X POST | cut -d '"' -f 4
    }
    ann=$(hire Ann student) con=$(hire Con converter) pat=$(hire Pat proofreader)

    api $ADMIN_TOKEN /editions --json '{"title": "Opticks", "author": "Newton", "label": "4th", "page_count": 382, "chapter_starts": [1, 21, 55]}'
    api $ann /requests --json '{"edition_id": 1, "first_page": 18, "last_page": 24, "formats": ["braille", "audio"], "class_at": "2040-03-05T10:00:00Z"}'
    api $con /jobs --json '{"formats": ["audio"]}'
    api $con '/jobs/1/portions?first_page=18&last_page=20&file_name=opticks-1.mp3' --data-binary 'the recording'
    api $pat /portions/take --json '{"formats": ["audio"]}'
    api $pat /portions/1/pass -X POST
    api $ann /requests/1
    api $ann /requests/1/portions/1/file
    api $ADMIN_TOKEN /reports/readings

## Routes
Every call but `GET /healthz` needs a bearer token. The formats are `text`, `audio` and `braille`, page ranges include both ends, and times are RFC 3339. A list gives up to 100 `items`, and a `next` to pass as `?after=`. A write that's sent again with the same `Idempotency-Key` header is done once, apart from handing out a token.

| Route | Who | What it does |
|-|-|-|
| `POST /accounts` | coordinator | Adds a `name` with a `role`: student, lecturer, converter, proofreader or coordinator |
| `GET /accounts?role=` | coordinator | Lists accounts |
| `POST /accounts/:id/token` | coordinator | Hands out a token, and ends the last one. The first coordinator's is only replaced by changing `ADMIN_TOKEN` |
| `PUT /formats` | coordinator | Sets the one to three `formats` that the office makes, and rearranges the queue. At first it makes all three |
| `GET /formats` | anyone | Shows them |
| `POST /editions` | lecturer, coordinator | Adds a `title`, `author`, `label`, `page_count` and `chapter_starts` |
| `GET /editions?title=`, `/editions/:id` | anyone | The catalog, or the editions with that as part of their title, however its case, spaces and accents were typed |
| `POST /courses` | coordinator | Adds a `name` and its `lecturer_id` |
| `GET /courses`, `/courses/:id/readings` | anyone | The syllabuses |
| `POST /courses/:id/readings` | its lecturer, coordinator | Sets an `edition_id`, `first_page` and `last_page` for a `class_at` |
| `PATCH`, `DELETE /readings/:id` | its lecturer, coordinator | Changes or drops a reading. Its requests and the queue follow. From 14 days after its class, a change gets 409 `class_over` |
| `POST /readings/:id/requests` | student | Requests a reading in any of some `formats`, or gets 409 `class_over` |
| `POST /requests` | student | Requests other pages: `edition_id`, `first_page`, `last_page`, `formats` and `class_at` |
| `GET /requests?student_id=&status=` | its student, coordinator | Lists requests, which are `open`, `filled`, `canceled` or `withdrawn` |
| `GET /requests/:id` | its student, coordinator | The pages left in each chapter, the `portions` that are ready, and the `recalled_portions` with their notes |
| `PATCH /requests/:id` | its student, coordinator | Replaces an open or filled request's `formats`, or gets 409 `request_ended`. It's then filled if its pages have passed in those, and open if not. A change that would reopen it may get 409 `class_over`, `reading_dropped` or `over_quota` |
| `GET /requests/:id/portions/:portion_id/file` | its student, coordinator | Downloads a portion that has passed |
| `POST /requests/:id/portions/:portion_id/complaints` | its student | Complains of such a portion with a `note`, or gets 409 `already_reported` |
| `GET /complaints?status=` | its student, coordinator | Lists complaints, oldest first. They're `open`, `dismissed` or `upheld` |
| `POST /complaints/:id/dismiss` | coordinator | Dismisses a complaint with a `note`, which becomes its `answer`, or gets 409 `not_open` |
| `POST /requests/:id/cancel` | its student, coordinator | Cancels a request |
| `GET /queue?format=` | converter, proofreader, coordinator | The waiting jobs, earliest class first |
| `POST /jobs` | converter | Takes the first job in some `formats`, or gets 409 `nothing_waiting` |
| `GET /jobs`, `/jobs/:id` | its converter, coordinator | The unfinished jobs, or any one job, with its `pages_left`, `rejected_portions` and `is_stalled` |
| `POST /jobs/:id/portions?first_page=&last_page=&file_name=` | its converter | Delivers some of a job's pages. The body is the file |
| `POST /jobs/:id/release` | its converter, coordinator | Gives back the pages that haven't been delivered |
| `GET /portions?edition_id=&status=`, `/portions/:id`, `/portions/:id/file` | converter, proofreader, coordinator | Portions, which are `delivered`, `taken`, `passed`, `rejected` or `recalled`. Each shows `is_stalled` |
| `POST /portions/take` | proofreader | Takes the most urgent portion in some `formats`, or gets 409 `nothing_waiting` |
| `POST /portions/:id/pass`, `/portions/:id/reject` | its proofreader | Gives the verdict. A rejection has a `note` |
| `POST /portions/:id/release` | its proofreader, coordinator | Puts a portion back |
| `POST /portions/:id/recall` | coordinator | Recalls a portion with a `note`, or gets 409 `not_passed`. Its pages count as never made, and its open complaints are upheld |
| `GET /reports/students` | coordinator | The remaining pages and late requests of each student who has an open request |
| `GET /reports/readings?is_late=&student_id=` | coordinator | The pace in each format, and when each open request is expected |

The service can't tell a reading that's being reused from one whose class was put off, so it goes by those 14 days alone. A reading that's reused sooner still takes its requests with it, and their students lose the files that no longer match. A class that's put off later needs a new reading, which its students have to request again.

## What's proved, checked and tested
The rules' numbers are those in NOTES.md.

**Proved,** of the functions that make the decisions (src/pages.stet, src/plan.stet, src/schedule.stet, src/forecast.stet and src/reports.stet). The proofs stop at SQL and at the routes. So it's only tested that these functions are called after each change and given the right rows, that their answers are saved, and that the replies are filtered and written correctly. That includes finding which work is queued or stalled, a format's first job and its passed pages, and recording that a reading was dropped.

Filling a request:
- Rule 1. An open request becomes filled exactly when each of its pages has passed in a format that its student accepts. That those pages were proofread, and in the right edition, is checked by the database.
- After a recall, a filled request stays filled exactly when that's still so. Otherwise it reopens if its class is still to come and its reading wasn't dropped, and is withdrawn if not.

Planning the work. A page is *wanted by* a class if it's queued or under way for that class or an earlier one. That gives it a place in line, and doesn't mean that it will be ready in time. A student's *usable* formats are those that they accept and the office makes, or all that they accept if it makes none of them.
- Rule 3. Each page of an open request has passed, or is wanted by its class, in a format that its student accepts. That holds whichever other requests come or go. But they can move the page to another of those formats, and a slower one can make the reading late.
- Rule 4 is proved only that far: each page has its class. Handing out the earliest class first is only tested.
- Rule 7. If nobody has begun a page in a format that its student accepts, it's wanted by their class in a usable format.
- If a page that they lack has been begun in such a format, all of that work is wanted by their class, even if the office no longer makes the format. So is the first of their usable formats (text, audio, braille) in which the page is queued or begun.
- The plan gives a page only the class of someone who still lacks it. It queues a page in a format only if that's usable for a student who needs the page and can't use any work that's begun on it.
- Until a page is begun in some format, the plan hurries none of its formats for nothing. Each has the class of a student whose first queued usable format it is, and who has no other that's wanted by then. After a take or a delivery, rule 9 can keep an earlier class than the plan's.

The reports:
- Rule 5. A reading is shown as late exactly when one of its pages would miss the class in every format that its student accepts. A page misses it in a format unless it has passed, or the staff would get through it and the pages ahead of it in time, at their pace. Stalled pages are never expected, and nor are those queued in a format that the office doesn't make.
- The pages ahead are those that NOTES.md describes. Unless a proofreader already has the page, they include all of its format's work for earlier classes.
- Rule 8. A reading is late if all the work that could supply one of its pages is stalled. A delivered portion that no proofreader has taken never counts as stalled.
- A reading is late if one of its pages waits only in the queues of formats that the office doesn't make.
- A reading's `expected_at` is the first second by which all of its pages would be ready. It's missing only if that's never, or after the year 9999.
- The reports leave out no open request, and no student who has one. A student's `late_requests` counts their late readings.
- A format's pace is measured over the time since its first job, but over at least 1 day and at most 14.

The proofs about lateness assume that a page has one row in a format, which the database checks, and that no class is after the year 9999, which the routes do. They're about the queue as it stands, with one pace for each format, for all of its staff together. So a reading can be shown as on time and turn out late if one converter makes two formats, or if one of several holds its whole job and delivers slowly. That the staff are really handed work in the forecast's order is only tested, with one team and one format.

**Checked by the database at every commit** (src/database.stet), whichever route or copy of the server writes:
- A page has at most one row in a format, so it can't be queued twice.
- A filled request has all of its pages passed, in its edition and formats. A passed page belongs to a passed portion of that edition and format, and is never changed. It's only removed once that portion is recalled.
- A verdict only changes by the recall of a passed portion, and that's final. A recall leaves none of the portion's pages passed, no request filled that lacks one, and no complaint about it open.
- A student has at most one open complaint about a portion, and an answered one never changes.
- Each page of an open request has passed, or is queued or under way for a class no later than its own.
- A request for a reading has that reading's edition, pages and class, unless it's canceled.
- Rule 12. A write that changes a request's formats leaves its edition, pages, class and reading as they were.
- Rule 15. No write reopens a request whose class is over or whose reading is recorded as dropped, and no change of formats reopens one past its student's limits.
- A reading never changes from 14 days after its class.

**Only tested:**
- Rule 4: merging pages into jobs, handing out jobs and portions in order, and the class that work under way shows. A plain model (src/main.tests) checks those and both reports after each generated action, with two students, two syllabuses, two converters, two proofreaders, changes of the office's and of requests' formats, complaints, recalls and weeks passing.
- Rule 5 in practice. Staff work off generated requests as the server hands them out, and have to finish each by its `expected_at`, whether converters or proofreaders set the pace (src/reports.tests).
- Rule 9. The model checks, across each take and delivery, that no other format's work gets a later class. It's also run through the ways that taking a job can move its chapter's other pages.
- Which work is stalled. The model keeps its own clock for each job and portion, and src/stalls.tests tries each side of the 72 hours.
- Rule 6. Every route is tried by another student, and the request routes by each other role (src/access.tests). Scenes are also played twice and compared byte for byte (src/privacy.tests): for a lecturer, with and without requests for their readings; for converters and proofreaders, with different students asking; and for a student, with a classmate asking for different pages. How long a reply takes isn't compared.
- Rule 10, that no student can download a recalled portion. The model checks each request's portions, recalled portions and downloads after each recall. A download that had begun is still finished.
- Rule 11. The routes for complaints are tried as for rule 6, and a scene is played with and without a student's complaint, for a classmate and the staff.
- Rule 13. A change of formats is tried by another student and by each other role (src/format_changes.tests), and every route as for rule 6.
- That a request is planned again when its formats change, which is what fills it or leaves it open.
- No write is saved after its caller's token has been replaced. Each route that writes is tried while that happens (src/accounts.tests).
- Rule 14. Generated requests are planned in shuffled orders, and every mix of three classmates in all of theirs (src/plan.tests).
- Choosing the fewest formats, and those that the chapter has most of, which are compared with a plain model (src/plan.tests).
- Which 409 a refused change of formats or of a reading gets, and that no other is refused. The model checks all but `over_quota`, which is tried on each side of both limits.
- Rule 16. Generated titles are searched for each of their parts, typed in different ways (src/editions.tests).
- The counts of remaining pages.

Other tests race the server's callers, crash it during a verdict and a recall, search for requests that break a rule or get a 500, and run the largest inputs through the built program.

All changes take turns on one lock. With a term's work (2,000 requests of 60 pages) a request took about 3 ms, and a report about 0.1 s. A change takes longer the more of its edition is requested: about 10 ms with 1,000 open requests for a book of 1,200 pages, and 0.1 s with 1,000 for all of one of 10,000. Everyone else's changes wait for it, and nothing limits how often a caller writes.

`PUT /formats` plans every edition in one transaction. That took 3 to 5 s with a term's work, and about 6 s for each 100,000 pages that move. Moving 500,000 needed more than the 256 MB of temporary files that the tests' Postgres allows (`temp_file_limit`), so it got 503 and changed nothing.

A recall costs about as much as taking a job for the requests that it reopens: under 1 s for a portion of 10,000 pages and a few requests, and 13 to 20 s if 2,000 to 5,000 requests want all of it. One that runs past a request's 30 s changes nothing. Filled requests count toward no limit, so one student can ask for a finished book thousands of times. Its recall then slows every change to that edition, or runs out of time, until a coordinator cancels those requests.

Changing a request's formats takes about 0.4 s if it moves 10,000 pages.

A search reads the catalog's titles until it has a page of matches. One that finds nothing takes about 10 ms for 5,000 editions, and 0.2 s for 200,000.

A build from before recalls can't read a recalled portion, so stop every such copy before the first recall. One from before rule 15 gets 500 for the changes that the database now refuses. Requests that it had already reopened stay open until they're filled or canceled.

A queue that an older build planned follows today's rules from its edition's next change. `PUT /formats` brings all of them up to date, even with the same list.
