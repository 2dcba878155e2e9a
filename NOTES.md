# Notes

## Open questions about the spec
- **May one request be filled in several formats?** The spec asks that every page be in "a format that the student accepts", so here it may. A student who wants just one format lists just one.
- **Are overlapping requests one job even if their classes are on different days?** Here their shared pages are made once, but a job ends where the class time changes. Otherwise next month's pages would go ahead of someone else's class next week.
- **What is "the staff's current pace"?** Here it's measured: the pages of each format that passed proofreading in the last 14 days. Nobody enters hours or holidays.
- **Who may order what?** The spec has no enrollment, so any student may order from any syllabus or edition. The class time of an order that isn't on a syllabus is taken on trust.

## Rules that must always hold
1. My request is filled only when every page has passed proofreading, in my edition and in a format that I accept.
2. The same page is never queued twice for one format, and a finished page is never made again.
3. Nobody's cancellation, and no change to someone else's syllabus, removes work that I still need.
4. The pages for the earliest class are handed out first, even after a syllabus changes.
5. A reading that will miss its class at the current pace is never shown as on time.
6. Only I and the coordinators can see what I've requested.
