// The routes for students' requests. lifecycle.stet has the rules of a request's status.
import error
import json { Json }
import server/db { Page, Tx }
import server/http { Created }
import server/owned
import server/row
import server/verbs { Verbs }
import ./access { Bearer, Reader, Student, Turn }
import ./editions
import ./lifecycle { Request, Status }
import ./pages { Formats, Need, PageNumber }
import ./schedule
import ./syllabus { Reading }

pub fn add_routes(edit router: http.Router<Bearer>) {
  router.change("POST /requests", request_pages)
  router.change("POST /readings/:id/requests", request_reading)
  router.read("GET /requests", list_requests)
  router.change("PATCH /requests/:id", change_formats)
  router.change("POST /requests/:id/cancel", cancel)
}

data NewRequest is Json {
  edition_id: Int,
  first_page: PageNumber,
  last_page: PageNumber,
  formats: Formats,
  class_at: Moment,
}

fn request_pages(student: Student, edit tx: Tx, new: NewRequest) -> Created<Request> {
  NewRequest { edition_id, first_page, last_page, formats, class_at } = new
  editions.get(edit tx, edition_id).check_pages(first_page, last_page)
  syllabus.validate_class_at(class_at)

  need = Need { first_page, last_page, formats, class_at }
  turn = access.wait_for_turn(edit tx, student)
  Created(add_request(edit tx, turn, student, edition_id, need, reading_id: none))
}

data Choice is Json { formats: Formats }

fn request_reading(student: Student, edit tx: Tx, id: Int, choice: Choice) -> Created<Request> {
  turn = access.wait_for_turn(edit tx, student)
  Reading { edition_id, first_page, last_page, class_at, .. } =
    error.found(tx.find<Reading>(access.readings(), id))

  lifecycle.check_not_too_late(class_at, is_dropped: false)
  need = Need { first_page, last_page, formats: choice.formats, class_at }
  Created(add_request(edit tx, turn, student, edition_id, need, reading_id: id))
}

fn add_request(
  edit tx: Tx,
  turn: Turn,
  student: Student,
  edition_id: Int,
  need: Need,
  reading_id: Int?,
) -> Request {
  id = lifecycle.add(edit tx, turn, student, edition_id, need, reading_id)
  schedule.replan(edit tx, turn, edition_id)
  row.required(tx.find<Request>(access.requests(student.widen()), id))
}

fn change_formats(reader: Reader, edit tx: Tx, id: Int, choice: Choice) -> Request {
  turn = access.wait_for_turn(edit tx, reader)
  request = error.found(tx.find<Request>(access.requests(reader), id))
  lifecycle.change_formats(edit tx, turn, reader, request, choice.formats)
  schedule.replan(edit tx, turn, request.edition_id)
  row.required(tx.find<Request>(access.requests(reader), id))
}

// The student's other requests, and everyone else's, keep the pages that they need.
fn cancel(reader: Reader, edit tx: Tx, id: Int) -> Request {
  turn = access.wait_for_turn(edit tx, reader)
  request = lifecycle.cancel(edit tx, turn, reader, id)
  schedule.replan(edit tx, turn, request.edition_id)
  request
}

data Filter is http.Query { student_id: Int? = none, status: Status? = none }

fn list_requests(reader: Reader, filter: Filter, paging: owned.Wanted<100>) -> Page<Request> {
  var rows = access.requests(reader)
  if filter.student_id is some(id) { rows = rows.where("student_id = {id}") }
  if filter.status is some(status) { rows = rows.where("status = {status}") }
  db.page<Request>(rows, "class_at, id", paging.page())
}
