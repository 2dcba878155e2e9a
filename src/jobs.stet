// The converters' work. A job is a run of one chapter's pages, in one format and for one class.
import json { Json }
import sql { Row }
import server/db { Page }
import server/http
import server/owned
import server/verbs { Verbs }
import ./access { Pages, Worker }
import ./pages { Format, PageNumber }

pub fn add_routes(edit router: http.Router<Text>) { router.read("GET /queue", list_queue) }

// It has no row or id of its own, since the next request may reshape it.
data WaitingJob is Json, Row {
  edition_id: Int,
  format: Format,
  chapter: Int,
  first_page: PageNumber,
  last_page: PageNumber,
  needed_by: Moment,
}

// Merges queued pages into jobs. Within a run of pages, the number less its position is constant.
fn waiting_jobs(among: sql.Rows<Pages>) -> sql.Rows<WaitingJob> {
  """
    select edition_id, format, chapter, min(number) as first_page, max(number) as last_page,
      needed_by
    from (
      select edition_id, format, chapter, number, needed_by, number - row_number() over (
        partition by edition_id, format, needed_by order by number) as run
      from {among} where stage = 'queued') queued
    group by edition_id, format, chapter, needed_by, run
    """
}

data QueueFilter is http.Query { format: Format? = none }

fn list_queue(_: Worker, filter: QueueFilter, paging: owned.Wanted<100>) -> Page<WaitingJob> {
  var rows = access.pages()
  if filter.format is some(format) { rows = rows.where("format = {format}") }
  db.page<WaitingJob>(
    waiting_jobs(rows),
    "needed_by, edition_id, first_page, format",
    paging.page(),
  )
}
