// Students' requests.
import error
import json { Json }
import sql { Row }
import server/db { Page, Tx }
import server/http { Created }
import server/owned
import server/row
import server/verbs { Verbs }
import ./access { Bearer, Reader, Student, Turn }
import ./editions
import ./pages { Formats, Need, PageNumber, in_order, is_filled }
import ./schedule
import ./syllabus { Reading }

pub fn add_routes(edit router: http.Router<Bearer>) {
  router.change("POST /requests", request_pages)
  router.change("POST /readings/:id/requests", request_reading)
  router.read("GET /requests", list_requests)
  router.change("PATCH /requests/:id", change_formats)
  router.change("POST /requests/:id/cancel", cancel)
}

// For each student. Planning an edition takes time for each open request and each of its pages.
// The database's rule new_formats_reopen_within_limits has these numbers too.
const max_open_requests = 1_000
const max_open_pages = 100_000

// A request is withdrawn if its reading leaves the syllabus before it has been filled, or if a
// recall takes its pages once its class is over or its reading has been dropped.
pub type Status = open | filled | canceled | withdrawn
pub Status is Json, Row

pub data Request is Json, Row {
  id: Int,
  student_id: Int,
  reading_id: Int?,  // the syllabus entry that it follows
  edition_id: Int,
  first_page: PageNumber,
  last_page: PageNumber,
  formats: Formats,
  class_at: Moment,
  status: Status,
}

pub fn Request.need(self) -> Need {
  Need { first_page: @first_page, last_page: @last_page, formats: @formats, class_at: @class_at }
}

data NewRequest is Json {
  edition_id: Int,
  first_page: PageNumber,
  last_page: PageNumber,
  formats: Formats,
  class_at: Moment,
}

fn request_pages(student: Student, edit tx: Tx, new: NewRequest) -> Created<Request> {
  NewRequest { edition_id, first_page, last_page, formats, class_at } = new
  editions.get(edit tx, edition_id).check_pages(first_page, last_page)
  syllabus.validate_class_at(class_at)

  need = Need { first_page, last_page, formats, class_at }
  turn = access.wait_for_turn(edit tx, student)
  Created(place(edit tx, turn, student, edition_id, need, reading_id: none))
}

data Choice is Json { formats: Formats }

fn request_reading(student: Student, edit tx: Tx, id: Int, choice: Choice) -> Created<Request> {
  turn = access.wait_for_turn(edit tx, student)
  Reading { edition_id, first_page, last_page, class_at, .. } =
    error.found(tx.find<Reading>(access.readings(), id))

  check_class_is_to_come(class_at)
  need = Need { first_page, last_page, formats: choice.formats, class_at }
  Created(place(edit tx, turn, student, edition_id, need, reading_id: id))
}

const how_to_catch_up: Literal =
  "Use POST /requests, with the date when you need the pages as class_at."

// Pages for a class that's over would go ahead of those for every class that's still to come.
fn check_class_is_to_come(class_at: Moment) {
  if class_at <= Clock.now() {
    fail error.conflict("That class is over. {how_to_catch_up}", code: "class_over")
  }
}

fn place(
  edit tx: Tx,
  turn: Turn,
  student: Student,
  edition_id: Int,
  need: Need,
  reading_id: Int?,
) -> Request {
  own = access.editable_requests(turn, student.widen())
  check_quota(edit tx, student.widen(), student.id, need)
  formats = in_order(need.formats)
  id = tx.execute_one<Int>("""
    insert into {own}
      (student_id, reading_id, edition_id, first_page, last_page, formats, class_at, status)
    values ({student.id}, {reading_id}, {edition_id}, {need.first_page}, {need.last_page},
      {formats}::text[], {need.class_at}, 'open')
    on conflict do nothing returning id
    """)
    else fail error.conflict("You've already requested that reading.", code: "already_requested")

  schedule.replan(edit tx, turn, edition_id)
  row.required(tx.find<Request>(own, id))
}

fn check_quota(edit tx: Tx, reader: Reader, student_id: Int, new: Need) {
  open = tx.all<Need>(
    "select * from {access.requests(reader)} where student_id = {student_id} and status = 'open'"
  )
  page_count = open.sum(need => need.page_count()) + new.page_count()
  if open.size >= max_open_requests or page_count > max_open_pages {
    fail error.conflict("You have too many requests or pages open.", code: "over_quota")
  }
}

// A filled request may lack pages in its new formats. So it's opened too, and `replan` fills it
// again unless it does.
fn change_formats(reader: Reader, edit tx: Tx, id: Int, choice: Choice) -> Request {
  turn = access.wait_for_turn(edit tx, reader)
  requests = access.editable_requests(turn, reader)
  request = error.found(tx.find<Request>(requests, id))
  if request.status is :canceled | :withdrawn {
    fail error.conflict("That request was canceled or withdrawn.", code: "request_ended")
  }

  if request.status == :filled {
    progress = schedule.progress_of(edit tx, editions.get(edit tx, request.edition_id))
    if not is_filled(Need { ..request.need(), formats: choice.formats }, progress) {
      check_may_reopen(edit tx, reader, request)
    }
  }

  formats = in_order(choice.formats)
  tx.must_change(
    "update {requests} set formats = {formats}::text[], status = 'open' where id = {id}"
  )
  schedule.replan(edit tx, turn, request.edition_id)
  row.required(tx.find<Request>(requests, id))
}

// A request only reopens if its student could make it today.
fn check_may_reopen(edit tx: Tx, reader: Reader, request: Request) {
  check_class_is_to_come(request.class_at)
  is_dropped =
    tx.one<Bool>("select is_dropped from {access.requests(reader)} where id = {request.id}")
  if row.required(is_dropped) {
    fail error.conflict("That reading was dropped. {how_to_catch_up}", code: "reading_dropped")
  }

  check_quota(edit tx, reader, request.student_id, request.need())
}

// The student's other requests, and everyone else's, keep the pages that they need.
fn cancel(reader: Reader, edit tx: Tx, id: Int) -> Request {
  turn = access.wait_for_turn(edit tx, reader)
  request = error.found(tx.execute_one<Request>("""
    update {access.editable_requests(turn, reader)} set status = 'canceled' where id = {id}
    returning *
    """))
  schedule.replan(edit tx, turn, request.edition_id)
  request
}

data Filter is http.Query { student_id: Int? = none, status: Status? = none }

fn list_requests(reader: Reader, filter: Filter, paging: owned.Wanted<100>) -> Page<Request> {
  var rows = access.requests(reader)
  if filter.student_id is some(id) { rows = rows.where("student_id = {id}") }
  if filter.status is some(status) { rows = rows.where("status = {status}") }
  db.page<Request>(rows, "class_at, id", paging.page())
}
