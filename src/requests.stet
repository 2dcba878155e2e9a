// Students' requests.
import error
import json { Json }
import sql { Row }
import server/db { Page, Tx }
import server/http { Created }
import server/owned
import server/row
import server/verbs { Verbs }
import ./access { Reader, Student }
import ./editions
import ./pages { Format, Formats, Need, PageNumber }
import ./schedule

pub fn add_routes(edit router: http.Router<Text>) {
  router.change("POST /requests", request_pages)
  router.read("GET /requests", list_requests)
}

const max_open_requests = 1_000  // for each student

pub type Status = open | filled
pub Status is Json, Row

pub data Request is Json, Row {
  id: Int,
  student_id: Int,
  edition_id: Int,
  first_page: PageNumber,
  last_page: PageNumber,
  formats: Formats,
  class_at: Moment,
  status: Status,
}

data NewRequest is Json {
  edition_id: Int,
  first_page: PageNumber,
  last_page: PageNumber,
  formats: Formats,
  class_at: Moment,
}

fn request_pages(student: Student, edit tx: Tx, new: NewRequest) -> Created<Request> {
  NewRequest { edition_id, first_page, last_page, formats, class_at } = new
  editions.get(edit tx, edition_id).check_pages(first_page, last_page)
  schedule.check_class_time(class_at)
  Created(place(edit tx, student, edition_id, Need { first_page, last_page, formats, class_at }))
}

fn place(edit tx: Tx, student: Student, edition_id: Int, need: Need) -> Request {
  own = access.requests(student.as_reader())
  open_count = row.required(tx.one<Int>("select count(*) from {own} where status = 'open'"))
  if open_count >= max_open_requests {
    fail error.conflict("You have too many open requests.", code: "too_many_requests")
  }

  formats = Format.all.filter(format => need.formats.has(format))
  id = row.required(tx.execute_one<Int>("""
    insert into {own} (student_id, edition_id, first_page, last_page, formats, class_at, status)
    values ({student.id}, {edition_id}, {need.first_page}, {need.last_page}, {formats}::text[],
      {need.class_at}, 'open')
    returning id
    """))
  schedule.replan(edit tx, edition_id)
  row.required(tx.find<Request>(own, id))
}

data Filter is http.Query { student_id: Int? = none, status: Status? = none }

fn list_requests(reader: Reader, filter: Filter, paging: owned.Wanted<100>) -> Page<Request> {
  var rows = access.requests(reader)
  if filter.student_id is some(id) { rows = rows.where("student_id = {id}") }
  if filter.status is some(status) { rows = rows.where("status = {status}") }
  db.page<Request>(rows, "class_at, id", paging.page())
}
