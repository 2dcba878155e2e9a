// The converters' work. A job is a run of one chapter's pages, in one format and for one class.
import error
import json { Json }
import sql { Row }
import server/db { Page, Tx }
import server/http { Created }
import server/owned
import server/row
import server/verbs { Verbs }
import ./access { Bearer, Converter, JobHolder, Pages, Worker }
import ./pages { Format, Formats, PageNumber }
import ./schedule

pub fn add_routes(edit router: http.Router<Bearer>) {
  router.read("GET /queue", list_queue)
  router.change("POST /jobs", take_job)
  router.read("GET /jobs", list_jobs)
  router.query("GET /jobs/:id", show_job)
  router.change("POST /jobs/:id/release", release_job)
}

// A job or a portion is stalled once someone has held it this long with no progress.
pub const stalls_after = 72h

// It has no row or id of its own, since the next request may reshape it.
data WaitingJob is Json, Row {
  edition_id: Int,
  format: Format,
  chapter: Int,
  first_page: PageNumber,
  last_page: PageNumber,
  needed_by: Moment,
}

// Merges queued pages into jobs. Within a run of pages, the number less its position is constant.
fn waiting_jobs(among: sql.Rows<Pages>) -> sql.Rows<WaitingJob> {
  """
    select edition_id, format, chapter, min(number) as first_page, max(number) as last_page,
      needed_by
    from (
      select edition_id, format, chapter, number, needed_by, number - row_number() over (
        partition by edition_id, format, needed_by order by number) as run
      from {among} where stage = 'queued') queued
    group by edition_id, format, chapter, needed_by, run
    """
}

data QueueFilter is http.Query { format: Format? = none }

fn list_queue(_: Worker, filter: QueueFilter, paging: owned.Wanted<100>) -> Page<WaitingJob> {
  var rows = access.pages()
  if filter.format is some(format) { rows = rows.where("format = {format}") }
  db.page<WaitingJob>(
    waiting_jobs(rows),
    "needed_by, edition_id, first_page, format",
    paging.page(),
  )
}

pub data Job is Json, Row {
  id: Int,
  converter_id: Int,
  edition_id: Int,
  format: Format,
  chapter: Int,
  first_page: PageNumber,
  last_page: PageNumber,
  taken_at: Moment,
  pages_left: List<PageNumber>,

  // The earliest class that's waiting for one of `pages_left`, if any is.
  needed_by: Moment?,

  // It has pages left, and has been neither taken nor delivered from within `stalls_after`.
  is_stalled: Bool,

  // Tries at these pages that failed proofreading, or were recalled. Each has a note that says what
  // to mend.
  rejected_portions: List<Int>,
}

fn jobs_of(holder: JobHolder) -> sql.Rows<Job> {
  """
    select job.*,
      array(select number from {access.pages()} where page.job_id = job.id order by number)
        as pages_left,
      (select min(needed_by) from {access.pages()} where page.job_id = job.id) as needed_by,
      exists (select 1 from {access.pages()} where page.job_id = job.id)
        and greatest(job.taken_at, (
          select max(delivered_at) from {access.portions(holder.widen())}
          where portion.job_id = job.id)) <= now() - {stalls_after} as is_stalled,
      array(
        select id from {access.portions(holder.widen())}
        where status in ('rejected', 'recalled') and portion.edition_id = job.edition_id
          and portion.format = job.format
          and portion.first_page <= job.last_page and job.first_page <= portion.last_page
        order by id) as rejected_portions
    from {access.jobs(holder)}
    """
}

pub fn get(edit tx: Tx, holder: JobHolder, id: Int) -> Job {
  error.found(tx.find<Job>(jobs_of(holder), id))
}

pub data Skills is Json { formats: Formats }
data FirstPage is Row { edition_id: Int, format: Format, chapter: Int, needed_by: Moment? }

// A converter says which formats they can make, but the queue chooses the job.
fn take_job(converter: Converter, edit tx: Tx, skills: Skills) -> Created<Job> {
  turn = access.wait_for_turn(edit tx, converter)
  next = next_job(edit tx, skills.formats)
    else fail error.conflict("No job is waiting in those formats.", code: "nothing_waiting")

  id = row.required(tx.execute_one<Int>("""
    insert into {access.editable_jobs(turn, converter)}
      (converter_id, edition_id, format, chapter, first_page, last_page)
    values ({converter.id}, {next.edition_id}, {next.format}, {next.chapter}, {next.first_page},
      {next.last_page})
    returning id
    """))
  tx.execute("""
    update {access.editable_pages(turn)} set stage = 'converting', job_id = {id}
    where edition_id = {next.edition_id} and format = {next.format}
      and number between {next.first_page} and {next.last_page}
    """)
  schedule.replan(edit tx, turn, next.edition_id, keeps_deadlines: true)
  Created(get(edit tx, converter.widen(), id))
}

// An index finds the most urgent page, so only its neighbors have to be merged.
fn next_job(edit tx: Tx, formats: [Format]) -> WaitingJob? {
  first = try tx.one<FirstPage>("""
    select * from {access.pages()} where stage = 'queued' and format = any({formats}::text[])
    order by needed_by, edition_id, number, format limit 1
    """)
  neighbors = access.pages().where("""
    edition_id = {first.edition_id} and format = {first.format} and chapter = {first.chapter}
      and needed_by = {first.needed_by}
    """)
  tx.one<WaitingJob>("select * from {waiting_jobs(neighbors)} order by first_page limit 1")
}

// The jobs that still have pages to deliver.
pub fn unfinished(holder: JobHolder) -> sql.Rows<Job> {
  jobs_of(holder)
    .where("id in (select page.job_id from {access.pages()} where page.job_id is not null)")
}

fn list_jobs(holder: JobHolder, paging: owned.Wanted<100>) -> Page<Job> {
  db.page<Job>(unfinished(holder), "id", paging.page())
}

fn show_job(holder: JobHolder, edit tx: Tx, id: Int) -> Job { get(edit tx, holder, id) }

// Gives up the pages that haven't been delivered. Any that are still needed are queued again.
fn release_job(holder: JobHolder, edit tx: Tx, id: Int) {
  turn = access.wait_for_turn(edit tx, holder)
  job = get(edit tx, holder, id)
  tx.execute("delete from {access.editable_pages(turn)} where job_id = {job.id}")
  schedule.replan(edit tx, turn, job.edition_id)
}
