// What converters deliver. A portion is one file, which holds some of a job's pages.
import error
import json { Json }
import sql { Row }
import server/db { Page, Tx }
import server/http { Created }
import server/owned
import server/row
import server/row_ids { Id }
import server/verbs { Verbs }
import ./access { Bearer, Converter, Portions, Worker }
import ./accounts { Name }
import ./jobs
import ./pages { Format, PageNumber }
import ./schedule

const max_file_bytes = 32 << 20  // about an hour of speech

pub fn add_routes(edit router: http.Router<Bearer>) {
  router.with(http.Options { max_body: max_file_bytes }, group => {
    group.change("POST /jobs/:id/portions", deliver)
  })

  router.read("GET /portions", list_portions)
  router.query("GET /portions/:id", show_portion)
  router.query("GET /portions/:id/file", download)
}

pub type Status = delivered | taken | passed | rejected | recalled
pub Status is Json, Row

pub data Portion is Json, Row {
  id: Id<Portions>,
  job_id: Int,
  edition_id: Int,
  format: Format,
  first_page: PageNumber,
  last_page: PageNumber,
  file_name: Text,
  status: Status,
  delivered_at: Moment,
  proofreader_id: Int?,
  judged_at: Moment?,
  note: Text?,  // why it was rejected or recalled

  // The earliest class that's waiting for one of its pages, if any is.
  needed_by: Moment?,

  // Its proofreader has had it for `jobs.stalls_after`.
  is_stalled: Bool,
}

// What someone says of a portion, in a rejection, a recall, a complaint or its dismissal.
pub data Remark is Json { note: Note }
pub type Note = Text where not it.is_blank() and it.char_count() <= 10_000

pub fn portions_of(worker: Worker) -> sql.Rows<Portion> {
  """
    select portion.*,
      (select min(needed_by) from {access.pages()} where page.portion_id = portion.id) as needed_by,
      status = 'taken' and coalesce(taken_at, delivered_at) <= now() - {jobs.stalls_after}
        as is_stalled
    from {access.portions(worker)}
    """
}

pub fn get(edit tx: Tx, worker: Worker, id: Int) -> Portion {
  error.found(tx.find<Portion>(portions_of(worker), id))
}

data Delivery is http.Query { first_page: PageNumber, last_page: PageNumber, file_name: Name }

// The edition and the format come from the job, so a converter can't file pages under others.
fn deliver(
  converter: Converter,
  edit tx: Tx,
  id: Int,
  delivery: Delivery,
  file: http.Body,
) -> Created<Portion> {
  Delivery { first_page, last_page, file_name } = delivery
  if first_page > last_page { fail error.bad_request("first_page is after last_page.") }
  if file.bytes.is_empty() {
    fail error.bad_request("The body has to be the portion's file.")
  }

  turn = access.wait_for_turn(edit tx, converter)
  job = jobs.get(edit tx, converter.widen(), id)
  if job.pages_left.count(page => first_page <= page <= last_page) != last_page - first_page + 1 {
    fail error.conflict("Those aren't all among the job's pages_left.", code: "not_in_job")
  }

  portion_id = row.required(tx.execute_one<Int>("""
    insert into {access.portions_to_deliver(turn, converter)}
      (job_id, edition_id, format, first_page, last_page, file_name, status)
    values ({job.id}, {job.edition_id}, {job.format}, {first_page}, {last_page}, {file_name},
      'delivered')
    returning id
    """))
  tx.execute("""
    insert into {access.files_to_deliver(turn, converter)} (portion_id, content)
    values ({portion_id}, {file.bytes})
    """)
  tx.execute("""
    update {access.editable_pages(turn)}
    set stage = 'proofreading', job_id = null, portion_id = {portion_id}
    where job_id = {job.id} and number between {first_page} and {last_page}
    """)
  schedule.replan(edit tx, turn, job.edition_id, keeps_deadlines: true)
  Created(get(edit tx, converter.widen(), portion_id))
}

data Filter is http.Query { edition_id: Int? = none, status: Status? = none }

fn list_portions(worker: Worker, filter: Filter, paging: owned.Wanted<100>) -> Page<Portion> {
  var rows = portions_of(worker)
  if filter.edition_id is some(id) { rows = rows.where("edition_id = {id}") }
  if filter.status is some(status) { rows = rows.where("status = {status}") }
  db.page<Portion>(rows, "id", paging.page())
}

fn show_portion(worker: Worker, edit tx: Tx, id: Int) -> Portion { get(edit tx, worker, id) }

fn download(worker: Worker, edit tx: Tx, id: Int) -> http.Response {
  portion = get(edit tx, worker, id)
  content = tx.one<List<u8>>("select content from {access.files(worker)} where portion_id = {id}")
  http.download(portion.file_name, row.required(content))
}
