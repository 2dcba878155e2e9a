# Notes

## Open questions about the spec
None.

## Rules that must always hold
1. My request is filled only when every page has passed proofreading, in my edition and in a format that I accept.
2. The same page is never queued twice for one format, and a page that has passed is made again only after its portion is recalled.
3. Nobody's cancellation, and no change to someone else's syllabus, removes work that I still need.
4. The pages for the earliest class are handed out first, even after a syllabus changes.
5. The order in which students asked never changes the queue.
6. If the office makes a format that I accept, none of my pages waits only in the queue of a format that it doesn't make.
7. Taking or delivering work in one format never takes my class off another that's still queued or under way.
8. A reading is never shown as on time if it will miss its class at its format's current pace, or if it depends on stalled work.
9. A recalled portion never reaches a student again, and never counts toward a filled request.
10. Only I and the coordinators can see my requests and complaints, or change my requests.
11. Changing my formats never changes my request's pages or class, or takes it off its reading. Nor does it reopen my request after its class, for a dropped reading, or past my limits.
12. Typing a listed book's title finds it.

## Other rules that a user would notice
### Accounts
- An account has one role, so nobody proofreads their own work.
- Replacing a token is how a coordinator ends someone's access. A read that had begun is still answered, and work that they hold stays with them until a coordinator releases it.
- There's no enrollment, so any student may order from any syllabus or edition.
- Who asked for what is private, but not that somebody did. The ids of requests and complaints count everyone's, a page that's ready at once was made for someone else, and converters and proofreaders see pages and class times.

### The catalog
- An edition's pages are numbered from 1, and any before its first chapter are chapter 0.
- An edition with the same title, author and label as a listed one is refused. That check and the search both ignore case, the kind and number of spaces, and how an accent was typed. An accent counts, and so does a missing space, so "J.R.R." and "J. R. R." differ. The search takes a Turkish İ for an i, and so does the check if the names otherwise differ only in case. A blank search finds every edition.
- Titles, authors and labels are shown as they were entered, except that ordinary spaces at either end are trimmed.

### Requests
- A new or changed reading, and a request that isn't on a syllabus, needs a class time in the future. A student who is catching up asks for a past reading's pages with the date when they need them. A request that was made before its class keeps its place afterward.
- One request may be filled in several formats. A student who wants just one format lists just one.
- A student at the limits can add no request, even for finished pages. They get `over_quota` even if they've already requested that reading.
- A request's formats can be replaced even after its class, and even by the same ones. The queue, the reports and the request's pages left, portions and downloads then go by the new formats.
- A change to a reading moves every request for it that isn't canceled. Dropping a reading withdraws its open requests, and leaves the filled ones.
- A filled request reopens when a change to its reading, a change of its formats or a recall leaves it without a page.
  - A change to its reading always reopens it, and brings back a withdrawn request too. Nothing else does that, even if the withdrawn request's pages are made again.
  - For the other two it's too late once its class is over or its reading has been dropped, and its student has to ask again with a date.
  - A recall then withdraws it. A change of formats is refused, even from a coordinator, as is one that would pass its student's limits. That changes nothing, and gets the first of `class_over`, `reading_dropped` and `over_quota` that applies.
- The student of a canceled request can still download the passed portions that match it. A portion is downloaded whole, even if the request covers only part of it.

### The queue
- A job ends where its pages' class time changes.
- Converters and proofreaders choose their formats, but not their work. Jobs and portions for the same class time go in order of edition and page, and such jobs then go audio, braille, text.
- Begun or passed pages count whatever their format, and the office's list of formats refuses no request or job.
- A page is queued in the fewest formats that give everyone who needs it a usable one (README.md defines those). Where there's a choice, it takes the format that its chapter has most of, and then text before audio before braille. A page counts for a format if it's begun or passed in it, or if every way of queuing that page in the fewest formats includes it. So a queued page's format can change when requests or the office's formats do, or when work on its chapter begins.
- If a page isn't begun in any format that a student accepts, their class goes to the first of their usable formats that's queued. It doesn't if one of those is wanted by then anyway, for someone else who has nothing begun, even someone with the same class time.
- Taking a job can tip its chapter toward that format, so that the queue would move a student's class off another format. Both then have it, until the edition's next change to requests or pages that isn't a take or a delivery.
- Work that has been started stays with whoever holds it when nobody needs it any more, and is kept for later requests. It's proofread last.
- A job with pages left is stalled once 72 hours have passed since it was taken or last delivered from, whichever is later. A taken portion is stalled 72 hours after its proofreader took it. Nothing is released automatically.

### Verdicts, complaints and recalls
- A portion passes, fails or is recalled whole. After a rejection or a recall, its pages that are still needed go back to the queue, each for its own class and for any converter. Jobs for those pages list the portion in `rejected_portions`.
- A student's one open complaint about a portion counts through all of their requests. A complaint changes nothing else, and outlasts a change of formats.
- A recall needs no complaint, and changes the status only of filled requests. Staff can still download a recalled portion from `/portions/:id/file`, but nobody can through a request.
- A note can't be blank.

### The reports
- A student's remaining pages are those that haven't passed. A page that two of their requests lack counts once.
- A format's pace counts the pages of it that passed proofreading in the last 14 days and haven't been recalled. Nobody enters hours or holidays.
- The forecast treats each format as its own line. Work in someone's hands, even stalled work, holds up all of the rest, with no credit for the time already spent on it. The rest follows in the order that it's handed out. A page that's being converted is still expected after those for earlier classes, since they're proofread first. A chapter's pages for one class are expected together.
- A page isn't expected in a format if its work is stalled, if it's only queued and the office doesn't make the format, or if the format has no pace. It still takes its place in the line. A reading with no other way to get the page is late, and has no expected time.
