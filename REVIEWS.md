# Reviews

## 2027-01-09, of a6d11b1
One small bug, in the catalog's search. I saw no lost data, no 500, no leak of a request, and no breach of the 13 rules as NOTES.md defines them.

### Bug
**The search doesn't find a listed book if its title was pasted with other spaces or another encoding of an accent.**
- Input: a lecturer sends `POST /editions` with `{"title": "Les Mise\u0301rables", "author": "A", "label": "1", "page_count": 400}`, and gets 201. A student then types the title, `GET /editions?title=Les%20Mis%C3%A9rables`.
- Right answer: that edition. The two titles look and sound the same, and NOTES.md says of editions that "spacing and how an accent was typed make no difference". That line is about listing one twice, but the search is how people find an `edition_id`.
- What it did: 200 with `{"items": []}`. Adding the book under the typed title then gets 409 `already_listed`, with no id. So the service says both that it has no such book and that it has it. Paging through the catalog, or searching for less of the title, is the way out.
- The same happens with `"Moby\u00a0Dick"` and `Moby Dick`, and with two spaces in `"Bleak  House"` and one in the search.

### For the owner to decide
NOTES.md or README.md allows each of these. I saw each, and each could hurt a user. The first two are NOTES.md's open questions.
1. **An old filled request can go to the front of the queue.** Ann's 100 pages were filled in text, her class passed, and the reading was dropped. She changed to braille, and her pages went ahead of Bo's two for a class in 2 days. He went from on time to late, expected in 51 days.
2. **One student can pass their limits and hold up everyone's writes.** Ann asked for a finished 10,000-page book 1,100 times, and changed each request to braille, all in 3 minutes. That left her 11 million open pages, against a limit of 100,000. Taking that job took 6 s, and Bo's request for another book waited for it.
3. **A classmate's request or cancellation can make me late.** Ann's 40 pages, in text or braille for a class in 3 days, were queued in text and expected in 0.4 days. Bo asked for them in braille, for a class in 60 days. They left the text queue, and Ann was late, expected in 20 days. Likewise, when she accepted audio or braille and shared Bo's braille, his cancellation moved her to audio, which had no pace. The report shows it at once, and changing her formats mends it, but she can't see the report.
4. **A delivered portion that no proofreader takes is never stalled.** One had waited 10 days in braille, which the office had stopped making. Ann, who accepts text too, had nothing queued and was shown as on time. A coordinator can neither release nor recall such a portion.
5. **A recall withdraws the request of a student who is catching up.** Ann's request was filled just after its class, and she complained of the file. The recall upheld her complaint and withdrew her request. It left the report, and only pages that others need were queued again. She has to ask again.
6. **A recall's note is both a private answer and a public notice.** "Sorry, Ann" answered her complaint, and was also shown to a converter and to Bo, whose request the portion matches.
7. **One pace for each format flatters some readings.** Ann's braille was expected in 2.4 hours, though the only converter was first handed two days of text. And 100 pages due in 4 days were shown as on time, though their converter had delivered one page in 71 hours.

### What I tried
All of it was through the built server, on Postgres. To pass days, I moved jobs' and portions' times back in the database.
- About 9,800 random actions, with requests, syllabuses, both kinds of format change, jobs, verdicts, complaints, recalls and classes passing. After each, a checker of my own compared statuses, pages left, portions, the queue, the order of handing out and the reports' page counts. The server was killed and restarted between actions 29 times, and lost nothing.
- Two copies on one database: 12,800 downloads, reads of a request and reports during 3,550 changes of its formats, and one idempotency key from eight callers at once, 50 times.
- Strangers and every wrong role on a request, its file and its complaints.
- Odd titles, file names, dates, ids, cursors and JSON, a reused key with another file, and README.md's example. Turkish capitals get past the check for a second listing (`IŞIK` and `Işık`), as Unicode's default rules have it.
- Files of 32 MiB: 24 at once, one sent over 48 s, and one a byte too long.
- 3,000 editions with 900,000 queued pages (a report took 1.4 s), and 4,000 requests with 5,000 portions (0.2 s).

## 2027-01-09, of 45bfdf1
A second review of the same code, looking where the first didn't. Four bugs, each an answer that NOTES.md's other rules rule out. The first can make a student late, and the last two are small. I saw no lost data, no 500 and no leak.

### Bugs
All start on an empty database, with an office that makes all three formats.

**1. When two classmates share a class time, the order in which they asked can hurry a second format, and make someone else late.**
- Input: 20 pages of text and 100 of audio passed today, in another book. Cy asks for 1–100 in text, for a class in 60 days. Di asks for 20 new pages of the other book in text, for a class in 4 days. A lecturer sets 1–100, one chapter, for a class in 3 days. Ann requests that reading in `["text", "audio"]`, and then Bo in `["audio"]`.
- Right answer: the queue has audio 1–100 for their class, Di's text, and then text 1–100 for Cy's class. NOTES.md gives Ann's class to her first queued format "unless one of those is wanted by then anyway, for someone else who has nothing begun", and audio is, for Bo. If Bo asks before Ann, that's the queue, and all four are on time.
- What it did: both audio and text 1–100 had the class in 3 days, and the text converter was handed those before Di's. Di was late, expected in 6 days and not 1. Ann gained nothing, and was expected in 1 day either way.

**2. A chapter is split between two formats, though most of it is queued in one that the student accepts.**
- Input: a chapter has pages 1–100. Bo asks for 1–90 in `["audio", "braille"]`, and Ann for 1–100 in `["text", "audio"]`, both for a class in 5 days.
- Right answer: one job, audio 1–100. Pages 1–90 can only be shared in audio, and NOTES.md says that where there's a choice a page "takes the format that its chapter has most of". If Bo lists just audio, that's the queue.
- What it did: it queued audio 1–90 and text 91–100. A text converter came first, and Ann's chapter was filled as 90 pages of audio and 10 of text.

**3. One edition can be listed twice, if a name differs by having a space or not.**
- Input: `POST /editions` for "The Hobbit", label "2nd ed.", by `"J. R. R. Tolkien"`, and then the same by `"J.R.R. Tolkien"`.
- Right answer: 409 `already_listed`. NOTES.md says that spacing makes no difference, and requests for two listings share no work. If that only means the kind and number of spaces, NOTES.md should say so.
- What it did: 201 both times.

**4. A student at their limit is refused pages that are already finished.**
- Input: pages 1–20 of a book have passed in text. Ann has ten open requests for all of another, of 10,000 pages. She asks for 1–20 of the first in text.
- Right answer: 201 and `filled`, as Cy got for the same body. NOTES.md refuses only a request "that would take them past" the open limits, and "filled requests count toward no limit".
- What it did: 409 `over_quota`.

### For the owner to decide
NOTES.md or README.md allows each of these, and the first review lists none of them. I saw each, and each could hurt a user.
1. **Any student can go ahead of everyone, and stay there.** Ann asked for 10,000 pages with a `class_at` 2 seconds away. Once it had passed she was still first, and Bo's 20 pages, for a class in 2 days, went from 1 day to 501. It's what `class_over` prevents for readings, and it lasts until a coordinator cancels her request.
2. **A lecturer who drops a reading and adds it again loses its requests.** Ann's was withdrawn, and left the queue and both reports, with the same pages still on the syllabus for the same class. She only learns of it by looking, and the lecturer can't be told.
3. **Reusing last term's reading reopens last term's requests.** Ann's was filled and its class was over. The lecturer changed the reading to another book, for a class in 200 days. That queued 100 pages of braille for her, and her download of the old file got 404.
4. **Clearing a backlog of proofreading flatters the pace for 14 days.** The only converter delivered 280 pages over 56 days, and all passed today. The pace was 20 a day and not 5, so 100 pages due in 6 days were shown as on time.
5. **Reads wait for a long change too.** With 20 writes waiting behind a `PUT /formats`, a student's `GET /requests/1` took 29 s, while `/healthz` said 200 at once. The writes got 503. README.md only says that changes wait. Moving 100,000 pages took 16 to 20 s here, against its 6 s.
6. **A mistyped `page_count` is there for good.** An edition that was listed with 38 pages can't be edited or removed, and listing it with 382 gets 409 `already_listed`. It takes a false label, and the wrong entry stays in the catalog.
7. **A file that's sent as a form (`curl -F`) gets 201, and is stored with the form's boundaries and headers around it.** Only the proofreader can catch that.

### What I tried
All of it was through the built server, on Postgres. To pass days, I moved jobs' and portions' times back in the database.
- NOTES.md's rules for choosing formats and classes, on ties and on students whose formats only partly overlap.
- Crashes while busy: ten callers on two copies for 2 minutes, with 86 kills and 57 cuts of every database connection, each write retried under its idempotency key. All 716 requests, 502 jobs and 502 files were there exactly once, the files were intact, and each open or filled status matched its pages.
- A copy frozen while it held the lock. Its change was undone, and the other copy was writing within 4 s.
- Upgrades from builds of c5f826c and f62a1c2 with work at each stage, starting two new copies at once. Nothing was lost.
- Years of history, put in by SQL: 5,000 editions, 75,000 portions and 1.5 million passed pages, with 2,000 new requests on top. Reports took under 1 s. Adding an edition to a catalog of 200,000 took 0.5 s.
- Uploads that were cut short, chunked, or labeled as JSON or a form, and 40 that stalled at once. One key from two students, for other pages, and across a new token.
- Paging through 350 class times that tie or differ by a microsecond, odd patches of a reading, leap seconds, and notes that are invisible or have a NUL.
