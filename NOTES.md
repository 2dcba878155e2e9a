# Notes

## Open questions about the spec
None.

## Rules that must always hold
1. My request is filled only when every page has passed proofreading, in my edition and in a format that I accept.
2. The same page is never queued twice for one format, and a page that has passed is made again only after its portion is recalled.
3. Nobody's cancellation, and no change to someone else's syllabus, removes work that I still need.
4. The pages for the earliest class are handed out first, even after a syllabus changes.
5. A reading that will miss its class at the current pace is never shown as on time. That's its format's one pace, for all of its staff together.
6. Only I and the coordinators can see what I've requested.
7. If the office makes a format that I accept, none of my pages waits only in the queue of a format that it doesn't make.
8. A reading that depends on stalled work is never shown as on time.
9. Taking or delivering work in one format never takes my class off another that's still queued or under way.
10. A recalled portion never reaches a student again, and never counts toward a filled request.
11. Only I and the coordinators can see my complaints.
12. Changing my formats never changes my request's pages or class, or takes it off its reading.
13. Only I and the coordinators can change my request. It still follows its reading when the lecturer changes that.
14. The order in which students asked never changes the queue.
15. Changing my formats never reopens my request after its class, for a dropped reading, or past my limits.
16. Typing a listed book's title finds it.

## Other rules that a user would notice
- An account has one role, so nobody proofreads their own work. Replacing its token is how a coordinator ends someone's access. No write with the old token is saved after that, even one that had begun. A read that had begun is still answered, and work that they hold stays with them until a coordinator releases it.
- There's no enrollment, so any student may order from any syllabus or edition. The class time of an order that isn't on a syllabus is taken on trust.
- Who asked for what is private, but not that somebody did. The ids of requests and complaints count everyone's, a page that's ready at once was made for someone else, and converters and proofreaders see pages and class times.
- An edition's pages are numbered from 1, and any before its first chapter are chapter 0. An edition can't be edited, and one with the same title, author and label is refused. Case, spacing and how an accent was typed make no difference, but an accent does. "Spacing" means the kind and number of spaces, so "J.R.R." and "J. R. R." differ.
- The catalog's search finds any part of a title, and ignores what the check for a second listing ignores. Titles are shown as they were entered.
- One request may be filled in several formats. A student who wants just one format lists just one.
- Overlapping requests' shared pages are made once, but a job ends where the class time changes.
- A request's usable formats are those that it accepts and the office makes, or all that it accepts if none of them is made. A student is a reason to queue or hurry queued pages only in their usable formats. Begun or passed pages count whatever their format, and the office's list refuses no request or job.
- A page is queued in the fewest formats that give everyone who needs it a usable one. Where there's a choice, it takes the format that its chapter has most of, and then text before audio before braille. A page counts for a format if it's begun or passed in it, or if every way of queuing that page in the fewest formats includes it. So a queued page's format can change when requests or the office's formats do, or when work on its chapter begins.
- Once a page that a student lacks is begun in a format that they accept, their class goes to all such work. It also goes to the first of their usable formats (text, audio, braille) in which the page is queued or begun. They're no reason to queue another format.
- Any other student's class goes to the first of their usable formats that's queued, unless one of those is wanted by then anyway, for someone else who has nothing begun. That's so even if the two have the same class time.
- Taking a job can tip its chapter toward that format, so that the queue would move my class off another format. Under rule 9 both have it, until the edition's next change to requests or pages that isn't a take or a delivery.
- Converters and proofreaders choose their formats, but not their work. Jobs and portions for the same class time go in order of edition and page.
- Work that has been started stays with its converter when nobody needs it any more, and is kept for later requests. It's proofread last.
- A job with pages left is stalled once 72 hours have passed since it was taken or last delivered from, whichever is later. A taken portion is stalled 72 hours after its proofreader took it, or after its delivery if it was taken before the service kept that time. Nothing is released automatically.
- A stalled page isn't expected in that format, so a reading with no other way to get it is late, and has no expected time. It holds up other work as any that's in hand does.
- A page that's queued in a format that the office doesn't make isn't expected in that format, so a reading with no other way to get it is late, and has no expected time. Begun work counts whatever its format, and is still expected after that format's queued pages for earlier classes.
- A portion passes, fails or is recalled whole. A rejection and a recall are final. Their pages that are still needed go back to the queue, each for its own class and for any converter, and jobs for those pages list the portion in `rejected_portions`.
- A student may complain of any portion that they can download, and has one open complaint about it at a time, through whichever request. A complaint changes nothing else. It ends as `dismissed`, or as `upheld` when its portion is recalled, and the coordinator's note is its `answer`. Every note has up to 10,000 characters, and isn't blank.
- A recall needs no complaint. Its note is shown to the staff, and in the `recalled_portions` of every request that the portion matches, even a canceled or a later one. Staff download a recalled portion from `/portions/:id/file`, and nobody does through a request.
- A recall changes the status only of filled requests that now lack a page. Such a request reopens, even past its student's limits, unless its class is over or its reading was dropped. Then it's withdrawn, and stays so even when the pages are made again. Its student can ask again with a date. A reading that was dropped before the service had recalls goes unnoticed.
- A new or changed reading, and a request that isn't on a syllabus, needs a class time in the future. A reading whose class is over can't be requested, so a student who is catching up asks for its pages with the date when they need them. A request that was made before its class keeps its place afterward, until it's filled or canceled.
- A student has one request for a reading.
- An open or filled request's formats can be replaced, even after its class, and even by the same ones. It's then filled if all of its pages have passed in the new formats, and open if not. The queue, the reports and its pages left, portions and downloads go by the new formats. Begun work stays with whoever holds it, and its student's complaints stay as they are. A canceled or withdrawn request can't be changed.
- A change of formats that would reopen a filled request gets 409 and changes nothing, even from a coordinator, with the first of these that applies: `class_over`, `reading_dropped`, or `over_quota` if it would take its student past the limits. The first two tell them to ask for the pages with the date when they need them. A reading that was dropped before the service had recalls goes unnoticed here too.
- From 14 days after its class, a reading can be dropped but not changed, even by a coordinator. A change gets 409 `class_over`, with a message to add a new reading, whether or not anyone requested it.
- Until then, a change to a reading moves every request for it that isn't canceled, and reopens a filled or withdrawn one that now lacks pages. Dropping a reading withdraws its open requests, and leaves the filled ones.
- Any request can be canceled. Its student can still download the passed portions that match it. A portion is downloaded whole, even if the request covers only part of it.
- A student's remaining pages are those that haven't passed. A page that two of their requests lack counts once.
- A format's pace is the pages of it that passed proofreading in the last 14 days and haven't been recalled. Nobody enters hours or holidays. It's measured from the format's first job if that's more recent, but over at least one day. If no page of a format has passed in that time, a reading that depends on it is late, and has no expected time.
- The forecast treats each format as its own line. Work in someone's hands holds up all of the rest, with no credit for the time already spent on it, and the rest follows in the order that it's handed out. A page that's being converted is still expected after those for earlier classes, since they're proofread first. A chapter's pages for one class are expected together.
- An edition has at most 10,000 pages, and a file at most 32 MiB. A student can't add a request that would take them past 1,000 open requests or 100,000 open pages. Filled requests count toward no limit, but a student at the limits can add no request, even for finished pages.
