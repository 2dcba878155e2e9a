# Reviews

## 2027-01-09, of a6d11b1
One small bug, in the catalog's search. I saw no lost data, no 500, no leak of a request, and no breach of the 13 rules as NOTES.md defines them.

### Bug
**The search doesn't find a listed book if its title was pasted with other spaces or another encoding of an accent.**
- Input: a lecturer sends `POST /editions` with `{"title": "Les Mise\u0301rables", "author": "A", "label": "1", "page_count": 400}`, and gets 201. A student then types the title, `GET /editions?title=Les%20Mis%C3%A9rables`.
- Right answer: that edition. The two titles look and sound the same, and NOTES.md says of editions that "spacing and how an accent was typed make no difference". That line is about listing one twice, but the search is how people find an `edition_id`.
- What it did: 200 with `{"items": []}`. Adding the book under the typed title then gets 409 `already_listed`, with no id. So the service says both that it has no such book and that it has it. Paging through the catalog, or searching for less of the title, is the way out.
- The same happens with `"Moby\u00a0Dick"` and `Moby Dick`, and with two spaces in `"Bleak  House"` and one in the search.

### For the owner to decide
NOTES.md or README.md allows each of these. I saw each, and each could hurt a user. The first two are NOTES.md's open questions.
1. **An old filled request can go to the front of the queue.** Ann's 100 pages were filled in text, her class passed, and the reading was dropped. She changed to braille, and her pages went ahead of Bo's two for a class in 2 days. He went from on time to late, expected in 51 days.
2. **One student can pass their limits and hold up everyone's writes.** Ann asked for a finished 10,000-page book 1,100 times, and changed each request to braille, all in 3 minutes. That left her 11 million open pages, against a limit of 100,000. Taking that job took 6 s, and Bo's request for another book waited for it.
3. **A classmate's request or cancellation can make me late.** Ann's 40 pages, in text or braille for a class in 3 days, were queued in text and expected in 0.4 days. Bo asked for them in braille, for a class in 60 days. They left the text queue, and Ann was late, expected in 20 days. Likewise, when she accepted audio or braille and shared Bo's braille, his cancellation moved her to audio, which had no pace. The report shows it at once, and changing her formats mends it, but she can't see the report.
4. **A delivered portion that no proofreader takes is never stalled.** One had waited 10 days in braille, which the office had stopped making. Ann, who accepts text too, had nothing queued and was shown as on time. A coordinator can neither release nor recall such a portion.
5. **A recall withdraws the request of a student who is catching up.** Ann's request was filled just after its class, and she complained of the file. The recall upheld her complaint and withdrew her request. It left the report, and only pages that others need were queued again. She has to ask again.
6. **A recall's note is both a private answer and a public notice.** "Sorry, Ann" answered her complaint, and was also shown to a converter and to Bo, whose request the portion matches.
7. **One pace for each format flatters some readings.** Ann's braille was expected in 2.4 hours, though the only converter was first handed two days of text. And 100 pages due in 4 days were shown as on time, though their converter had delivered one page in 71 hours.

### What I tried
All of it was through the built server, on Postgres. To pass days, I moved jobs' and portions' times back in the database.
- About 9,800 random actions, with requests, syllabuses, both kinds of format change, jobs, verdicts, complaints, recalls and classes passing. After each, a checker of my own compared statuses, pages left, portions, the queue, the order of handing out and the reports' page counts. The server was killed and restarted between actions 29 times, and lost nothing.
- Two copies on one database: 12,800 downloads, reads of a request and reports during 3,550 changes of its formats, and one idempotency key from eight callers at once, 50 times.
- Strangers and every wrong role on a request, its file and its complaints.
- Odd titles, file names, dates, ids, cursors and JSON, a reused key with another file, and README.md's example. Turkish capitals get past the check for a second listing (`IŞIK` and `Işık`), as Unicode's default rules have it.
- Files of 32 MiB: 24 at once, one sent over 48 s, and one a byte too long.
- 3,000 editions with 900,000 queued pages (a report took 1.4 s), and 4,000 requests with 5,000 portions (0.2 s).
