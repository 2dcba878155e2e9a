# Accessible Readings on Time

Blind students need their course readings in braille, audio or accessible text before the class that discusses them. This is an HTTP service, on Postgres, for the university office that makes those readings.

Lecturers put readings on a syllabus. A student requests one of those, or any other pages of a listed edition, and says which formats they accept. The service merges overlapping requests into *jobs* of at most a chapter, and hands converters the job for the earliest class. A converter delivers a job in one or more files, called *portions*. Once a proofreader has passed a portion, every student who needs it can download it, and a request is *filled* when all of its pages have passed. Coordinators see what each student still lacks, and which readings will be late. They can also *recall* a portion that turns out to be bad, so that its pages are made again.

SPEC.md has the owner's brief. NOTES.md has the rules that must always hold, and the finer ones that this page leaves out.

## Running it
You need Stet, and Postgres 14 or later. This starts the service at http://127.0.0.1:8080, on a development database. `ADMIN_TOKEN` signs in the first coordinator.

    export ADMIN_TOKEN=$(openssl rand -hex 16)
    echo $ADMIN_TOKEN
    stet run

When it's ready, export the same `ADMIN_TOKEN` in a second shell and paste the lines below, which need curl 7.82 or later and a database that's still empty. Ann asks for pages 18 to 24 of a book. Con records the three that are in its first chapter, and Pat passes them.

    api() { token=$1 path=$2; shift 2; curl -s "127.0.0.1:8080$path" -H "Authorization: Bearer $token" "$@"; echo; }
    hire() {
      id=$(api $ADMIN_TOKEN /accounts --json "{\"name\": \"$1\", \"role\": \"$2\"}" | tr -dc 0-9)
      api $ADMIN_TOKEN /accounts/$id/token -X POST | cut -d '"' -f 4
    }
    ann=$(hire Ann student) con=$(hire Con converter) pat=$(hire Pat proofreader)

    api $ADMIN_TOKEN /editions --json '{"title": "Opticks", "author": "Newton", "label": "4th", "page_count": 382, "chapter_starts": [1, 21, 55]}'
    api $ann /requests --json '{"edition_id": 1, "first_page": 18, "last_page": 24, "formats": ["braille", "audio"], "class_at": "2040-03-05T10:00:00Z"}'
    api $con /jobs --json '{"formats": ["audio"]}'
    api $con '/jobs/1/portions?first_page=18&last_page=20&file_name=opticks-1.mp3' --data-binary 'the recording'
    api $pat /portions/take --json '{"formats": ["audio"]}'
    api $pat /portions/1/pass -X POST
    api $ann /requests/1
    api $ann /requests/1/portions/1/file
    api $ADMIN_TOKEN /reports/readings

The last three calls show that Ann still lacks pages 21 to 24, print `the recording`, and say when her reading is expected.

To deploy it, build a server with `stet release`, and name its database in `DATABASE_URL`. It also reads `ADMIN_TOKEN`, `HOST`, `PORT` and `HOSTS`, which lists the names that it answers to. Several copies can share a database.

## Routes
Every call but `GET /healthz` needs a bearer token. The formats are `text`, `audio` and `braille`, and a list of them comes back in that order, without repeats. Page ranges include both ends, and times are in RFC 3339. A list gives up to 100 `items`, and a `next` to pass as `?after=`. A write that's sent again with the same `Idempotency-Key` header is done once, apart from handing out a token.

| Route | Who | What it does |
|-|-|-|
| `POST /accounts` | coordinator | Adds a `name` with a `role`: student, lecturer, converter, proofreader or coordinator |
| `GET /accounts?role=` | coordinator | Lists accounts |
| `POST /accounts/:id/token` | coordinator | Hands out a token, and ends the last one. The first coordinator's is only replaced by changing `ADMIN_TOKEN` |
| `PUT /formats` | coordinator | Sets the one to three `formats` that the office makes, and rearranges the queue. At first it makes all three |
| `GET /formats` | anyone | Shows them |
| `POST /editions` | lecturer, coordinator | Adds a `title`, `author`, `label`, `page_count` and `chapter_starts`, which is `[1]` if it's left out, or gets 409 `already_listed` |
| `GET /editions?title=`, `/editions/:id` | anyone | Shows the catalog, or the editions with that as part of their title |
| `POST /courses` | coordinator | Adds a `name` and its `lecturer_id` |
| `GET /courses`, `/courses/:id/readings` | anyone | Shows the syllabuses |
| `POST /courses/:id/readings` | its lecturer, coordinator | Sets an `edition_id`, `first_page` and `last_page` for a `class_at` |
| `PATCH`, `DELETE /readings/:id` | its lecturer, coordinator | Changes or drops a reading. Its requests and the queue follow. From 14 days after its class, it can be dropped, but any change gets 409 `class_over` |
| `POST /readings/:id/requests` | student | Requests a reading in any of some `formats`. It gets 409 `class_over` after the class, and `already_requested` unless the student's last request for it was canceled |
| `POST /requests` | student | Requests other pages: `edition_id`, `first_page`, `last_page`, `formats` and `class_at`. Either kind of request gets 409 `over_quota` past the student's limits |
| `GET /requests?student_id=&status=` | its student, coordinator | Lists requests, which are `open`, `filled`, `canceled` or `withdrawn` |
| `GET /requests/:id` | its student, coordinator | Shows the pages left in each chapter, the `portions` that are ready, and the `recalled_portions` with their notes |
| `PATCH /requests/:id` | its student, coordinator | Replaces an open or filled request's `formats`, or gets 409 `request_ended`. It's then filled if its pages have passed in those, and open if not. A change that would reopen it may get 409 `class_over`, `reading_dropped` or `over_quota` |
| `GET /requests/:id/portions/:portion_id/file` | its student, coordinator | Downloads a portion that has passed |
| `POST /requests/:id/portions/:portion_id/complaints` | its student | Complains of such a portion with a `note`, or gets 409 `already_reported` |
| `GET /complaints?status=` | its student, coordinator | Lists complaints, oldest first. They're `open`, `dismissed` or `upheld` |
| `POST /complaints/:id/dismiss` | coordinator | Dismisses a complaint with a `note`, which becomes its `answer`, or gets 409 `not_open` |
| `POST /requests/:id/cancel` | its student, coordinator | Cancels a request, whatever its status |
| `GET /queue?format=` | converter, proofreader, coordinator | Lists the waiting jobs, earliest class first |
| `POST /jobs` | converter | Takes the first job in some `formats`, or gets 409 `nothing_waiting` |
| `GET /jobs`, `/jobs/:id` | its converter, coordinator | Lists the unfinished jobs, or shows any one job, with its `pages_left`, `rejected_portions` and `is_stalled` |
| `POST /jobs/:id/portions?first_page=&last_page=&file_name=` | its converter | Delivers some of a job's pages. The body is the file |
| `POST /jobs/:id/release` | its converter, coordinator | Gives back the pages that haven't been delivered, if there are any |
| `GET /portions?edition_id=&status=`, `/portions/:id`, `/portions/:id/file` | converter, proofreader, coordinator | Shows portions, which are `delivered`, `taken`, `passed`, `rejected` or `recalled`. Each shows `is_stalled` |
| `POST /portions/take` | proofreader | Takes the most urgent portion in some `formats`, or gets 409 `nothing_waiting` |
| `POST /portions/:id/pass`, `/portions/:id/reject` | its proofreader | Gives the verdict. A rejection has a `note` |
| `POST /portions/:id/release` | its proofreader, coordinator | Puts a portion back |
| `POST /portions/:id/recall` | coordinator | Recalls a portion with a `note`, or gets 409 `not_passed`. Its pages count as never made, and its open complaints are upheld |
| `GET /reports/students` | coordinator | Shows the remaining pages and late requests of each student who has an open request |
| `GET /reports/readings?is_late=&student_id=` | coordinator | Shows the pace in each format, and when each open request is expected |

## What's proved, checked and tested
`stet prove --thorough` proves the claims, and `stet test --thorough --scripts` runs the tests.

### Proved
The proofs are about the functions that decide what's filled, what's queued and what's late. They stop at SQL and at the routes. So it's only tested that those functions are called after each change and given the right rows, that their answers are saved, and that the replies are filtered and written correctly.

**Filling a request** (src/pages.stet and src/lifecycle.stet)
- An open request becomes filled exactly when each of its pages has passed in a format that its student accepts.
- After a recall, a filled request stays filled exactly when that's still so. Otherwise it reopens if its class is still to come and its reading wasn't dropped, and is withdrawn if not.

**Planning the work** (src/plan.stet). A page is *wanted by* a class if it's queued or under way for that class or an earlier one. That gives it a place in line, and doesn't mean that it will be ready in time. A student's *usable* formats are those that they accept and the office makes, or all that they accept if it makes none of them.
- Each page of an open request has passed, or is wanted by its class, in a format that its student accepts. That holds whichever other requests come or go.
- If nobody has begun a page in a format that its student accepts, it's wanted by their class in a usable format.
- If a page that they lack has been begun in such a format, all of that work is wanted by their class, even if the office no longer makes the format. So is the first of their usable formats (text, audio, braille) in which the page is queued or begun.
- The plan gives a page only the class of someone who still lacks it. It queues a page in a format only if that's usable for a student who needs the page and can't use any work that's begun on it.
- Until a page is begun in some format, the plan hurries none of its formats for nothing. Each has the class of a student whose first queued usable format it is, and who has no other that's wanted by then. After work is taken or delivered, the queue can keep an earlier class than the plan's.

**The reports** (src/forecast.stet and src/reports.stet). These proofs assume that a page has one row in a format, which the database checks, and that no class is after the year 9999, which the routes do.
- A reading is shown as late exactly when one of its pages would miss the class in every format that its student accepts. A page misses it in a format unless it has passed, or the staff would get through it and the pages ahead of it in time, at their pace.
- The pages ahead are those that NOTES.md describes. Unless a proofreader already has the page, they include all of its format's work for earlier classes.
- Stalled pages are never expected, and nor are those queued in a format that the office doesn't make. So a reading is late if it has no other way to get one of its pages.
- A reading's `expected_at` is the first second by which all of its pages would be ready. It's missing only if that's never, or after the year 9999.
- The reports leave out no open request, and no student who has one. A student's `late_requests` counts their late readings.
- A format's pace is measured over the time since its first job, but over at least 1 day and at most 14. Finding that job and counting the passed pages are only tested.

### Checked by the database
These are checked at every commit, whichever route or copy of the server writes (src/database.stet).
- A page has at most one row in a format, so it can't be queued twice.
- A filled request has all of its pages passed, in its edition and formats. A passed page belongs to a passed portion of that edition and format, and is never changed. It's only removed once that portion is recalled.
- A verdict only changes by the recall of a passed portion, and that's final. A recall leaves none of the portion's pages passed, no request filled that lacks one, and no complaint about it open.
- A student has at most one open complaint about a portion, and an answered one never changes.
- Each page of an open request has passed, or is queued or under way for a class no later than its own.
- A request for a reading has that reading's edition, pages and class, unless it's canceled.
- A write that changes a request's formats leaves its edition, pages, class and reading as they were.
- No write reopens a request whose class is over or whose reading is recorded as dropped, and no change of formats reopens one past its student's limits.
- A reading never changes from 14 days after its class.

### Only tested
A plain model of the office (src/model.tests) is compared with the server after each step of generated and scripted days. Those have two students, two syllabuses and two teams of staff, and weeks can pass. The model checks that:
- pages are merged into jobs, and jobs and portions are handed out earliest class first;
- taking or delivering work in one format gives no other format's work a later class;
- work is stalled at the right time, and both reports have the right times and counts of pages;
- a request is filled, reopened or refused correctly when its formats or its reading change, apart from `over_quota`, which has tests on each side of both limits;
- a request lists and downloads just the right portions, and never a recalled one.

Other tests cover the rest.
- Only a student and the coordinators can see or change that student's requests and complaints. Every route is tried by another student, and those for requests and complaints by each other role (src/access.tests). Scenes are also played in two worlds that differ only in someone's request or complaint, and everyone else has to be sent the same bytes (src/privacy.tests). How long a reply takes isn't compared.
- No write is saved after its caller's token has been replaced. Each route that writes is tried while that happens (src/accounts.tests).
- The order in which students asked never changes the plan. Each page is queued in the fewest formats, and in those that its chapter has most of (src/plan.tests).
- Staff who keep their pace fill each request by its `expected_at`, whether converters or proofreaders set that pace. This is tried with one team and one format (src/reports.tests).
- Any part of a title finds its book, however it's typed (src/editions.tests).
- Callers race each other, the server crashes during a verdict and a recall, and a search looks for calls that break a rule or get a 500. The scripts in test/ send the largest inputs to the built program.

## Known limits
**The queue**
- A classmate's request or cancellation can move a student to a slower format that they accept, which can make their reading late.
- The class time of a request that isn't on a syllabus is taken on trust. An early one can keep a student first until that request is canceled or filled.

**The reports**
- A delivered portion that no proofreader takes never stalls, so its reading can still be shown as on time.
- Clearing a backlog of proofreading flatters the pace for 14 days, since pages count on the day when they pass.
- The forecast takes the queue as it stands, with one pace for each format, for all of its staff together. So a reading can be shown as on time and turn out late if one converter makes two formats, or if one of several holds its whole job and delivers slowly.

**Syllabuses, editions and files**
- Dropping a reading and adding it again loses its requests. Its students have to request the new one.
- The service can't tell a reading that's being reused from one whose class was put off, so it goes by the 14 days alone. A reading that's reused sooner takes its requests with it, and their students lose the files that no longer match. A class that's put off later needs a new reading.
- A mistyped `page_count` can't be mended, because an edition can't be edited or removed. It has to be listed again under another label.
- A file that's sent as a form, as by `curl -F`, is stored with the form around it.
- A recall's note answers the portion's complaints, and is also shown to others. The staff see it, and so does every student with a request that the portion matches, even a canceled or a later one.
- A download that had begun before a recall is still finished.

**Sizes**
- An edition has at most 10,000 pages, a file at most 32 MiB, and a note at most 10,000 characters.
- A student's limits are 1,000 open requests and 100,000 open pages. A recall, or a lecturer's change to a reading, can take a student past them.
- Filled requests count toward no limit, so one student can ask for a finished book thousands of times. Its recall then slows every change to that edition, or runs out of time, until a coordinator cancels those requests.

**Speed**
- All changes take turns on one lock, and nothing limits how often a caller writes. A request usually takes a few milliseconds, and about 0.1 s if 1,000 others want all of a 10,000-page book.
- Reads wait too, once writes pile up behind a long change. They have waited 10 to 12 s behind a `PUT /formats` that moved 100,000 pages.
- `PUT /formats` plans every edition in one transaction. Moving 500,000 pages needed more than the 256 MB of temporary files that the tests' Postgres allows, so it got 503 and changed nothing.
- A recall of 10,000 pages takes under 1 s for a few requests, and 13 to 20 s if 2,000 to 5,000 want all of it. One that runs past 30 s changes nothing.
- A search reads the catalog until it has a page of matches, which can take 0.2 s for 200,000 editions.

**Databases from older builds**
- Stop the older copies when you upgrade. They can't read a recalled portion, and get 500 for changes that the database now refuses.
- What an older build decided stays. A request that it reopened is open until it's filled or canceled, and a queue that it planned stays until its edition's next change or any `PUT /formats`.
- A reading that was dropped before the service had recalls isn't recorded as dropped, so its requests can reopen. A portion that was taken before the service kept that time stalls 72 hours after its delivery.
