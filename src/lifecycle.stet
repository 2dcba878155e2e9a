// A request's life. Every statement that adds a request or changes its status is here.
//
// A request starts open, and is filled once all of its pages have passed. A change to its formats
// or its reading, or a recall, can reopen it. Whoever calls one of these changes has to end with
// `schedule.replan`, which queues the pages and calls `fill_finished`.
import error
import json { Json }
import sql { Row }
import server/db { Tx }
import ./access { Reader, Student, Turn }
import ./editions
import ./pages { Formats, Need, PageNumber, Progress, in_order, is_filled }
import ./schedule

// A request is withdrawn if its reading leaves the syllabus before it has been filled, or if a
// recall takes its pages when it's too late to reopen it.
pub type Status = open | filled | canceled | withdrawn
pub Status is Json, Row

pub data Request is Row {
  id: Int,
  student_id: Int,
  reading_id: Int?,  // the syllabus entry that it follows
  edition_id: Int,
  first_page: PageNumber,
  last_page: PageNumber,
  formats: Formats,
  class_at: Moment,
  status: Status,
  is_dropped: Bool = false,  // whether it followed a reading that has left the syllabus
}

pub Request is Json { skip is_dropped }

pub fn Request.need(self) -> Need {
  Need { first_page: @first_page, last_page: @last_page, formats: @formats, class_at: @class_at }
}

// ## When a request may be opened

type TooLate = class_over | reading_dropped

// Returns why it's too late to request a reading, or to reopen a request. Pages for a class that's
// over would go ahead of those for every class that's still to come.
fn why_too_late(class_at: Moment, is_dropped: Bool, now: Moment) -> TooLate? {
  if class_at <= now { :class_over } else if is_dropped { :reading_dropped } else { none }
}

const how_to_catch_up: Literal =
  "Use POST /requests, with the date when you need the pages as class_at."

pub fn check_not_too_late(class_at: Moment, is_dropped: Bool) {
  match why_too_late(class_at, is_dropped, Clock.now()) else return {
    :class_over => fail error.conflict("That class is over. {how_to_catch_up}", code: "class_over")
    :reading_dropped => {
      fail error.conflict("That reading was dropped. {how_to_catch_up}", code: "reading_dropped")
    }
  }
}

// For each student. Planning an edition takes time for each open request and each of its pages.
// The database's rule new_formats_reopen_within_limits has these numbers too.
const max_open_requests = 1_000
const max_open_pages = 100_000

fn check_quota(edit tx: Tx, reader: Reader, student_id: Int, new: Need) {
  open = tx.all<Need>(
    "select * from {access.requests(reader)} where student_id = {student_id} and status = 'open'"
  )
  page_count = open.sum(need => need.page_count()) + new.page_count()
  if open.size >= max_open_requests or page_count > max_open_pages {
    fail error.conflict("You have too many requests or pages open.", code: "over_quota")
  }
}

// ## What its student or a coordinator does
// These reach only the caller's own requests.

// Returns the new request's id.
pub fn add(
  edit tx: Tx,
  turn: Turn,
  student: Student,
  edition_id: Int,
  need: Need,
  reading_id: Int?,
) -> Int {
  check_quota(edit tx, student.widen(), student.id, need)
  tx.execute_one<Int>("""
    insert into {access.editable_requests(turn, student.widen())}
      (student_id, reading_id, edition_id, first_page, last_page, formats, class_at, status)
    values ({student.id}, {reading_id}, {edition_id}, {need.first_page}, {need.last_page},
      {in_order(need.formats)}::text[], {need.class_at}, 'open')
    on conflict do nothing returning id
    """)
    else fail error.conflict("You've already requested that reading.", code: "already_requested")
}

// A filled request may lack pages in its new formats. So it's opened too, and is filled again
// unless it does.
pub fn change_formats(edit tx: Tx, turn: Turn, reader: Reader, request: Request, formats: Formats) {
  if request.status is :canceled | :withdrawn {
    fail error.conflict("That request was canceled or withdrawn.", code: "request_ended")
  }

  // A request only reopens if its student could make it today.
  if request.status == :filled {
    progress = schedule.progress_of(edit tx, editions.get(edit tx, request.edition_id))
    if not is_filled(Need { ..request.need(), formats }, progress) {
      check_not_too_late(request.class_at, request.is_dropped)
      check_quota(edit tx, reader, request.student_id, request.need())
    }
  }

  tx.must_change("""
    update {access.editable_requests(turn, reader)}
    set formats = {in_order(formats)}::text[], status = 'open' where id = {request.id}
    """)
}

pub fn cancel(edit tx: Tx, turn: Turn, reader: Reader, id: Int) -> Request {
  error.found(tx.execute_one<Request>("""
    update {access.editable_requests(turn, reader)} set status = 'canceled' where id = {id}
    returning *
    """))
}

// ## What follows from other people's work
// These reach everyone's requests, whoever is calling. package.stet lets only schedule.stet call
// the two that return anything.

pub fn editions_with_open_requests(edit tx: Tx, turn: Turn) -> List<Int> {
  tx.all<Int>("""
    select distinct edition_id from {access.requests_to_plan(turn)} where status = 'open'
    order by edition_id
    """)
}

pub fn open_requests(edit tx: Tx, turn: Turn, edition_id: Int) -> List<Request> {
  tx.all<Request>("""
    select * from {access.requests_to_plan(turn)}
    where edition_id = {edition_id} and status = 'open'
    """)
}

// Fills those of an edition's open requests whose pages have all passed.
pub fn fill_finished(edit tx: Tx, turn: Turn, open: [Request], progress: [Progress]) {
  ids = open.filter(request => is_filled(request.need(), progress)).map(request => request.id)
  tx.execute("update {access.requests_to_plan(turn)} set status = 'filled' where id = any({ids})")
}

// Gives a reading's requests its edition, pages and class. Those that were filled or withdrawn are
// opened too, and are then filled unless they lack a page.
pub fn follow_changed_reading(edit tx: Tx, turn: Turn, reading_id: Int) {
  tx.execute("""
    update {access.requests_to_plan(turn)}
    set status = 'open', (edition_id, first_page, last_page, class_at) = (
      select reading.edition_id, reading.first_page, reading.last_page, reading.class_at
      from {access.readings()} where reading.id = {reading_id})
    where reading_id = {reading_id} and status <> 'canceled'
    """)
}

// Marks all of a reading's requests as dropped, so that none of them reopens, and withdraws the
// open ones.
pub fn follow_dropped_reading(edit tx: Tx, turn: Turn, reading_id: Int) {
  tx.execute("""
    update {access.requests_to_plan(turn)}
    set reading_id = null, is_dropped = true,
      status = case when status = 'open' then 'withdrawn' else status end
    where reading_id = {reading_id}
    """)
}

// Reopens or withdraws the filled requests that a recall has left without a page.
pub fn follow_recall(edit tx: Tx, turn: Turn, edition_id: Int) {
  progress = schedule.progress_of(edit tx, editions.get(edit tx, edition_id))
  rows = access.requests_to_plan(turn)
  filled =
    tx.all<Request>("select * from {rows} where edition_id = {edition_id} and status = 'filled'")

  now = Clock.now()
  for status, group in filled.group_by(request => status_after_recall(request, progress, now)) {
    if status == :filled { continue }
    ids = group.map(request => request.id)
    tx.execute("update {rows} set status = {status} where id = any({ids})")
  }
}

fn status_after_recall(request: Request, progress: [Progress], now: Moment) -> Status {
  claim (result == :filled) == every page in request.first_page..=request.last_page {
    any format in request.formats { progress[page - 1].get(format) == some(:passed) }
  }

  // Last term's readers don't jump the queue.
  claim if result == :open { now < request.class_at and not request.is_dropped }

  // Nobody who still needs their pages loses their request.
  claim if now < request.class_at and not request.is_dropped { result is :open | :filled }
  claim result != :canceled

  require request.last_page <= progress.size

  if is_filled(request.need(), progress) { return :filled }
  if why_too_late(request.class_at, request.is_dropped, now) is none { :open } else { :withdrawn }
}
